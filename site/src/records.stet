// The player's best harvest from each orchard, which is kept in the browser.
import json { Json }
import storage

data Records { best: Map<Text, Int> = Map() }
Records is Json

live saved = storage.slot("records", Records {})

// A browser that's killed can lose the latest of `saved`, so each harvest also goes in an area that
// outlasts a crash. Older builds know only `saved`, so either of the two may have the best.
live spare = storage.slot("spare-records", Records {}, area: :unsent, shows_notice: false)

pub fn best(orchard: Str) -> Int? {
  [@saved.value, @spare.value].filter_map(records => records.best.get(orchard)).max()
}

// Returns whether the harvest beats an earlier one.
pub fn add(orchard: Str, peaches: Int) -> Bool {
  earlier = best(orchard)
  _ = @spare.change(records => records.add(orchard, peaches))
  @saved.change(records => {
    if earlier is some(before) { _ = records.add(orchard, before) }
    records.add(orchard, peaches)
  })
}

fn Records.add(edit self, orchard: Str, peaches: Int) -> Bool {
  claim if (old @best).get(orchard) is some(before) {
    @best.get(orchard) == max(before, peaches) and result == (peaches > before)
  } else {
    @best.get(orchard) == peaches and not result
  }

  // No orchard's best is ever lost or lowered, and no other orchard's changes.
  claim every name, before in old @best { (@best.get(name) else before - 1) >= before }
  claim every name: Text { name == orchard or @best.get(name) == (old @best).get(name) }

  before = @best.get(orchard) else peaches
  @best[orchard] = max(before, peaches)
  peaches > before
}
