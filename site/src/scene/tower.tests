import ../helpers { canvas_sizes }
import ../rules/orchard { orchards }
import ./compass

test "the rotor takes the short way past north" {
  var rotor = Rotor { heading: 357.0 }
  rotor.follow(Fan { heading: 3, is_held: true }, 0.016)
  expect 357.0 < rotor.heading < 363.0 and 0.0 < rotor.power < 1.0
}

test "the blades never touch the N, whichever way the fan points" {
  (orchard, (width, height)) = (orchards[each(0..5)], canvas_sizes[each(0..10)])
  camera = Camera(width, height)
  north = compass.marks(camera, orchard)[0]
  for heading in 0..360 by 5 {
    for angle in 0..360 by 5 {
      tip = on_disc(camera, Rotor { heading: F64(heading) }, F64(angle).to_radians(), blade_length)
      expect (tip.x - north.middle.x).hypot(tip.y - north.middle.y) > north.radius
    }
  }
}
