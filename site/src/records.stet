// The player's best night and best spring at each orchard, which are kept in the browser.
import json { Json }
import storage
import ./rules/orchard { Mode }

data Records { best: Map<Text, Int> = Map() }
Records is Json

live saved = storage.slot("records", Records {})

// A browser that's killed can lose the latest of `saved`, so each harvest also goes in an area that
// outlasts a crash. Older builds know only `saved`, so either of the two may have the best.
live spare = storage.slot("spare-records", Records {}, area: :unsent, shows_notice: false)

// A best spring is one more entry among the best nights, which an older build keeps when it saves.
fn entry_for(orchard: Str, mode: Mode) -> Text {
  if mode == :one_night { orchard } else { "{orchard}, whole spring" }
}

pub fn best(orchard: Str, mode: Mode) -> Int? {
  entry = entry_for(orchard, mode)
  [@saved.value, @spare.value].filter_map(records => records.best.get(entry)).max()
}

// Returns whether the harvest beats an earlier one.
pub fn add(orchard: Str, mode: Mode, peaches: Int) -> Bool {
  (entry, earlier) = (entry_for(orchard, mode), best(orchard, mode))
  _ = @spare.change(records => records.add(entry, peaches))
  @saved.change(records => {
    if earlier is some(before) { _ = records.add(entry, before) }
    records.add(entry, peaches)
  })
}

fn Records.add(edit self, entry: Str, peaches: Int) -> Bool {
  claim if (old @best).get(entry) is some(before) {
    @best.get(entry) == max(before, peaches) and result == (peaches > before)
  } else {
    @best.get(entry) == peaches and not result
  }

  // No best is ever lost or lowered, and no other best changes.
  claim every name, before in old @best { (@best.get(name) else before - 1) >= before }
  claim every name: Text { name == entry or @best.get(name) == (old @best).get(name) }

  before = @best.get(entry) else peaches
  @best[entry] = max(before, peaches)
  peaches > before
}
