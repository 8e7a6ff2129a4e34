// The proofs leave overflows and indexes to be checked at run time, so these guard against panics.
import test_tabs
import ./diary { scale_for, spells }
import ./helpers { open_page }
import ./rules/advice { advise }
import ./rules/harvest { pick }
import ./rules/night { Night }
import ./rules/orchard { orchards }
import ./rules/spring { Spring }
import ./rules/units { celsius }
import ./rules/weather { Growth }

fn fits_the_chart(night: Night) -> Bool {
  scale = scale_for(night)
  night.trees.all(tree => tree.readings.all(it => scale.bottom < celsius(it) < scale.top))
}

// The player repeats a pattern, each part of which is so many ticks of turning and then of holding.
fn rhythm_of(pattern: [(u8, u8)]) -> List<Bool> {
  pattern.flat_map(((up, down)) => List.filled(up, false) + List.filled(down, true)) + [false]
}

test "any way of playing ends in a harvest that fits the chart" (
  place: u8,
  pattern: List<(u8, u8)>,
) {
  set_time_limit(4m)
  rhythm = rhythm_of(pattern)
  var night = Night(orchards[Int(place) % orchards.size])
  while not night.is_over() {
    night.advance(rhythm[night.tick() % rhythm.size])
    expect advise(night) != :all_lost
  }

  expect pick(night) == night.blossoms()
  expect fits_the_chart(night)
  expect spells(night.holds).sum(((from, to)) => to - from) == night.holds.count(it => it)
}

test "any way of playing a spring only loses blossoms, and ends in a harvest that fits the chart" (
  place: u8,
  pattern: List<(u8, u8)>,
) {
  set_time_limit(8m)
  (orchard, rhythm) = (orchards[Int(place) % orchards.size], rhythm_of(pattern))
  var spring = Spring(), blossoms = 2400
  for growth in Growth.all {
    var night = spring.dusk(orchard)
    expect night.blossoms() == blossoms
    while not night.is_over() {
      night.advance(rhythm[(night.tick() + 500 * Int(growth)) % rhythm.size])
      expect advise(night) != :all_lost
    }

    blossoms -= night.blossoms_lost()
    expect pick(night) == if growth == :petal_fall { some(blossoms) } else { none }
    expect fits_the_chart(night)
    spring.finish(night)
  }
}

test "clicking and typing at random never breaks the page" with test_tabs {
  set_time_limit(3m)
  tab = open_page(is_calm: false)
  tab.run_random_steps(40)
}
