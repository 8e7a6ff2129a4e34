import ./orchard { Orchard, orchards }

fn run(edit night: Night, ticks: Int, is_held: Bool) -> Advice {
  for _ in 0..ticks { night.advance(is_held) }
  advise(night)
}

test "the advice follows the frost into the hollow, and says when to let go" {
  var night = Night(orchards[0])
  expect advise(night) == :wait
  expect run(edit night, 280, false) == :frost_near(:southeast)
  expect run(edit night, 605, false) == :frost(:southeast)
  expect run(edit night, 1, true) == :warming
  expect run(edit night, 30, true) == :not_needed
}

test "a hold on the hollow that began at dusk is told when the layer is spent" {
  var night = Night(orchards[0])
  expect run(edit night, 45, false) == :wait
  expect run(edit night, 950, true) == :not_needed
  expect run(edit night, 50, true) == :spent
}

test "a hold isn't called needless while a tree to one side of the draft is freezing" {
  var night = Night(orchards[2])
  expect run(edit night, 555, false) == :frost(:southwest) and night.fan.heading == 225
  advice = run(edit night, 7, true)
  (tree, plot) = (night.trees[48], grid.plots[48])
  expect tree.is_freezing() and tree.blossoms() > 0 and plot.cell.bearing() == 198
  expect advice == :off_target
}

test "holding at dusk is a waste" {
  var night = Night(orchards[0])
  expect run(edit night, 1, true) == :not_needed
}

test "there's nothing to advise once every blossom is dead" {
  var night = Night(Orchard { ..orchards[0], forecast: List.filled(9, -20.0) })
  expect run(edit night, 100, false) == :all_lost
}
