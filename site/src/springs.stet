// The spring that each orchard has reached, which is kept in the browser.
import json { Json }
import storage
import ./rules/night { Night }
import ./rules/spring { Spring, is_no_earlier }

type Springs { by_orchard: Map<Text, Spring> = Map() }
  // Whatever is done, only a new attempt undoes a finished night.
  claim every method {
    every name: Text { is_no_earlier(@of(name), old @of(name)) }
  }

Springs is Json { is_saved = true }

// This is the area that outlasts a crash.
live saved = storage.slot("springs", Springs {}, from_text: read_springs, area: :unsent)

// A spring that can't be read is dropped, and the other orchards keep theirs.
fn read_springs(text: Str) -> Springs? {
  parts = try json.try_decode<Map<Text, Map<Text, json.RawJson>>>(text)
  var by_orchard = Map<Text, Spring>()
  for name, part in try parts.get("by_orchard") {
    if json.try_decode<Spring>(part.text()) is some(spring) { by_orchard[name] = spring }
  }

  Springs { by_orchard }
}

pub fn of(orchard: Str) -> Spring { @saved.value.of(orchard) }

// A tab that was frozen may not have heard what another has saved.
pub fn read_again() { @saved.read_again() }

// Returns whether the night counts. `at_dusk` is the spring that it began from.
pub fn finish(at_dusk: Spring, night: Night) -> Bool {
  @saved.change(springs => springs.finish(at_dusk, night))
}

pub fn start_over(orchard: Str) { @saved.change(springs => springs.start_over(orchard)) }

fn Springs.of(self, orchard: Str) -> Spring { @by_orchard.get(orchard) else Spring() }

fn Springs.finish(edit self, at_dusk: Spring, night: Night) -> Bool {
  require night.is_over() and at_dusk.leads_to(night)
  claim result == (old @of(night.orchard.name) == at_dusk)
  claim if result {
    @of(night.orchard.name).follows(at_dusk, night)
  } else {
    identical(self, old self)
  }

  // A night counts once, and leaves the other orchards alone.
  claim @of(night.orchard.name) != at_dusk
  claim every name: Text { name == night.orchard.name or @of(name) == old @of(name) }

  var spring = @of(night.orchard.name)
  if spring != at_dusk { return false }
  spring.finish(night)
  @by_orchard[night.orchard.name] = spring
  true
}

fn Springs.start_over(edit self, orchard: Str) {
  claim @of(orchard).attempt > old @of(orchard).attempt and not @of(orchard).is_under_way()
  claim every name: Text { name == orchard or @of(name) == old @of(name) }

  var spring = @of(orchard)
  spring.start_over()
  @by_orchard[orchard] = spring
}
