import ./rules/night { Night }
import ./rules/orchard { orchards }
import ./rules/units { celsius }
import ./rules/weather { Growth }

// Holding the fan one way all night gives the trees ahead the most warmth, and the rest the least.
test "the chart has room for every reading" {
  set_time_limit(2m)
  (orchard, heading) = (orchards[each(0..5)], each(0, 120, 240, 330))
  var night =
    Night(orchard, growth: each(none, some(Growth.pink_bud), some(:full_bloom), some(:petal_fall)))
  while not night.is_over() { night.advance(night.fan.heading == heading) }
  (readings, scale) = (night.trees.flat_map(tree => tree.readings), scale_for(night))
  expect scale.bottom < celsius(readings.min() else 0)
  expect celsius(readings.max() else 0) < scale.top
}
