import ../rules/orchard { orchards }

test "a trickle on the side of the hollow ends at the bottom of it" {
  path = run_downhill(orchards[0], Point { x: 2.0, y: 2.0 })
  end = path[path.size - 1]
  expect (end.x - 4.7).hypot(end.y - 4.2) < 0.5
}
