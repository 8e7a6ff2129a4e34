test "the rotor takes the short way past north" {
  var rotor = Rotor { heading: 357.0 }
  rotor.follow(Fan { heading: 3, is_held: true }, 0.016)
  expect 357.0 < rotor.heading < 363.0 and 0.0 < rotor.power < 1.0
}
