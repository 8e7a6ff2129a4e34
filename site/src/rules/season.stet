// All the nights that lead to one harvest: a single night, or a spring as far as it has got.
import ./night { Night }
import ./orchard { Orchard }
import ./spring { Spring }

// A night as it's played, beside the same night as it would be if nobody had held the fan, then or
// earlier in the spring.
pub data Comparison { played: Night, left_alone: Night }

// `spring` is as it was saved at tonight's dusk, and is none for a single night. `nights` has that
// spring's finished nights, and then tonight.
pub type Season { pub readonly spring: Spring?, pub readonly nights: List<Comparison> }
  claim @nights.size == (@spring?.holds.size else 0) + 1

pub fn Season.one_night(orchard: Orchard) -> Season {
  dusk = Night(orchard)
  Season { spring: none, nights: [Comparison { played: dusk, left_alone: dusk }] }
}

// Begins at the dusk that the spring has reached.
pub fn Season.whole_spring(orchard: Orchard, spring: Spring) -> Season {
  var nights = List<Comparison>(), idle_spring = Spring()
  for played in take spring.replay(orchard) {
    var left_alone = idle_spring.dusk(orchard)
    while not left_alone.is_over() { left_alone.advance(false) }
    idle_spring.finish(left_alone)
    nights.push(Comparison { played, left_alone })
  }

  nights.push(Comparison { played: spring.dusk(orchard), left_alone: idle_spring.dusk(orchard) })
  Season { spring, nights }
}

pub fn Season.tonight(self) -> read Comparison { @nights[@nights.size - 1] }

// One tick of tonight passes.
pub fn Season.advance(edit self, is_held: Bool) {
  edit tonight = @nights[@nights.size - 1]
  tonight.played.advance(is_held)
  tonight.left_alone.advance(false)
}
