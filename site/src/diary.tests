import ./rules/advice { advise }
import ./rules/harvest { pick }
import ./rules/night { Night }
import ./rules/orchard { orchards }
import ./rules/spring { Spring }
import ./rules/units { celsius }
import ./rules/weather { Growth }

// Holding the fan one way all night gives the trees ahead the most warmth, and the rest the least.
test "the chart has room for every reading" {
  set_time_limit(2m)
  (orchard, heading) = (orchards[each(0..5)], each(0, 120, 240, 330))
  var night =
    Night(orchard, growth: each(none, some(Growth.pink_bud), some(:full_bloom), some(:petal_fall)))
  while not night.is_over() { night.advance(night.fan.heading == heading) }
  (readings, scale) = (night.trees.flat_map(tree => tree.readings), scale_for(night))
  expect scale.bottom < celsius(readings.min() else 0)
  expect celsius(readings.max() else 0) < scale.top
}

fn fits_the_chart(night: Night) -> Bool {
  scale = scale_for(night)
  night.trees.all(tree => tree.readings.all(it => scale.bottom < celsius(it) < scale.top))
}

fn rhythm_of(pattern: [(u8, u8)]) -> List<Bool> {
  pattern.flat_map(((up, down)) => List.filled(up, false) + List.filled(down, true)) + [false]
}

// The proofs leave overflows and indexes to be checked at run time, so this plays whole nights. The
// player repeats a pattern, each part of which is so many ticks of turning and then of holding.
test "any way of playing ends in a harvest that fits the chart" (
  place: u8,
  pattern: List<(u8, u8)>,
) {
  set_time_limit(4m)
  rhythm = rhythm_of(pattern)
  var night = Night(orchards[Int(place) % orchards.size])
  while not night.is_over() {
    night.advance(rhythm[night.tick() % rhythm.size])
    expect advise(night) != :all_lost
  }

  expect pick(night) == night.blossoms()
  expect fits_the_chart(night)
  expect spells(night.holds).sum(((from, to)) => to - from) == night.holds.count(it => it)
}

test "any way of playing a spring only loses blossoms, and ends in a harvest that fits the chart" (
  place: u8,
  pattern: List<(u8, u8)>,
) {
  set_time_limit(8m)
  (orchard, rhythm) = (orchards[Int(place) % orchards.size], rhythm_of(pattern))
  var spring = Spring(), blossoms = 2400
  for growth in Growth.all {
    var night = spring.dusk(orchard)
    expect night.blossoms() == blossoms
    while not night.is_over() {
      night.advance(rhythm[(night.tick() + 500 * Int(growth)) % rhythm.size])
      expect advise(night) != :all_lost
    }

    blossoms -= night.blossoms_lost()
    expect pick(night) == if growth == :petal_fall { some(blossoms) } else { none }
    expect fits_the_chart(night)
    spring.finish(night)
  }
}
