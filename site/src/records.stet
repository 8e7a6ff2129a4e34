// The player's best harvest from each orchard, which is kept in the browser.
import json { Json }
import storage

data Records { best: Map<Text, Int> = Map() }
Records is Json

live saved = storage.slot("records", Records {})

pub fn best(orchard: Str) -> Int? { @saved.value.best.get(orchard) }

// Returns whether the harvest beats an earlier one.
pub fn add(orchard: Str, peaches: Int) -> Bool {
  @saved.change(records => {
    before = records.best.get(orchard) else peaches
    records.best[orchard] = max(before, peaches)
    peaches > before
  })
}
