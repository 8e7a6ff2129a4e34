test "the fan turns clockwise, once in 120 ticks" {
  var fan = Fan { heading: 357 }
  expect fan.next(false).heading == 0
  for _ in 0..120 { fan = fan.next(false) }
  expect fan.heading == 357
}

test "the draft is strongest straight ahead, and even on both sides of north" {
  fan = Fan { heading: 0, is_held: true }
  expect fan.draft(0) > fan.draft(14) and fan.draft(14) == fan.draft(346)
  expect fan.draft(28) == 0 and fan.draft(180) == 0
}
