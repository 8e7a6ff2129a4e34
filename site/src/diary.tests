import ./rules/advice { advise }
import ./rules/harvest { pick }
import ./rules/night { Night }
import ./rules/orchard { orchards }
import ./rules/units { celsius }

// Holding the fan one way all night gives the trees ahead the most warmth, and the rest the least.
test "the chart has room for every reading" {
  set_time_limit(2m)
  (orchard, heading) = (orchards[each(0..5)], each(0, 120, 240, 330))
  var night = Night(orchard)
  while not night.is_over() { night.advance(night.fan.heading == heading) }
  readings = night.trees.flat_map(tree => tree.readings)
  expect scale.bottom < celsius(readings.min() else 0)
  expect celsius(readings.max() else 0) < scale.top
}

// The proofs leave overflows and indexes to be checked at run time, so this plays whole nights. The
// player repeats a pattern, each part of which is so many ticks of turning and then of holding.
test "any way of playing ends in a harvest that fits the chart" (
  place: u8,
  pattern: List<(u8, u8)>,
) {
  set_time_limit(4m)
  rhythm =
    pattern.flat_map(((up, down)) => List.filled(up, false) + List.filled(down, true)) + [false]
  var night = Night(orchards[Int(place) % orchards.size])
  while not night.is_over() {
    night.advance(rhythm[night.tick() % rhythm.size])
    expect advise(night) != :all_lost
  }

  expect pick(night) == night.blossoms()
  expect night.trees.all(tree => tree.readings.all(it => scale.bottom < celsius(it) < scale.top))
  expect spells(night.holds).sum(((from, to)) => to - from) == night.holds.count(it => it)
}
