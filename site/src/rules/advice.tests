import ./orchard { Orchard, orchards }

fn run(edit night: Night, ticks: Int, is_held: Bool) -> Advice {
  for _ in 0..ticks { night.advance(is_held) }
  advise(night)
}

test "the advice follows the frost into the hollow, and says when to let go" {
  var night = Night(orchards[0])
  expect advise(night) == :wait
  expect run(edit night, 280, false) == :frost_near(:southeast)
  expect run(edit night, 605, false) == :frost(:southeast)
  expect run(edit night, 1, true) == :warming
  expect run(edit night, 30, true) == :not_needed
  expect run(edit night, 200, true) == :spent
}

test "holding at dusk is a waste" {
  var night = Night(orchards[0])
  expect run(edit night, 1, true) == :not_needed
}

test "there's nothing to advise once every blossom is dead" {
  var night = Night(Orchard { ..orchards[0], forecast: List.filled(9, -20.0) })
  expect run(edit night, 100, false) == :all_lost
}
