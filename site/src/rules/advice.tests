import ./orchard { Orchard, orchards }
import ./units { from_celsius, night_ticks }
import ./weather { Weather }

fn run(edit night: Night, ticks: Int, is_held: Bool) -> Advice {
  for _ in 0..ticks { night.advance(is_held) }
  advise(night)
}

test "the advice follows the frost into the hollow, and says when to let go" {
  var night = Night(orchards[0])
  expect advise(night) == :wait
  expect run(edit night, 280, false) == :frost_near(:southeast)
  expect run(edit night, 605, false) == :frost(:southeast)
  expect run(edit night, 1, true) == :warming
  expect run(edit night, 30, true) == :not_needed
}

test "a hold on the hollow that began at dusk is told when the layer is spent" {
  var night = Night(orchards[0])
  expect run(edit night, 45, false) == :wait
  expect run(edit night, 950, true) == :not_needed
  expect run(edit night, 50, true) == :spent
}

test "a hold isn't called needless while a tree to one side of the draft is freezing" {
  var night = Night(orchards[2])
  expect run(edit night, 555, false) == :frost(:southwest) and night.fan.heading == 225
  advice = run(edit night, 7, true)
  (tree, plot) = (night.trees[48], grid.plots[48])
  expect tree.is_freezing() and tree.blossoms() > 0 and plot.cell.bearing() == 198
  expect advice == :off_target
}

test "holding at dusk is a waste" {
  var night = Night(orchards[0])
  expect run(edit night, 1, true) == :not_needed
}

test "there's nothing to advise once every blossom is dead" {
  weather = Weather { ..orchards[0].weather, forecast: List.filled(9, -20.0) }
  var night = Night(Orchard { ..orchards[0], weather })
  expect run(edit night, 100, false) == :all_lost
}

test "the advice is the same in weather that's a degree colder or milder, frost point and all" {
  (usual, shift) = (orchards[0].weather, each(-1.0, 1.0))
  weather = Weather {
    frost_point: usual.frost_point + from_celsius(shift),
    warm_layer: usual.warm_layer + shift,
    forecast: usual.forecast.map(it => it + shift),
  }

  var night = Night(orchards[0]), shifted = Night(Orchard { ..orchards[0], weather })
  for tick in 0..night_ticks {
    is_held = tick % 200 >= 150
    expect run(edit shifted, 1, is_held) == run(edit night, 1, is_held)
  }
}
