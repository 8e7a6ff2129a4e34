fn after(minutes: Int, temperature: Int, frost_point: Int = -2 * degree) -> Tree {
  var tree = Tree(3 * degree, frost_point)
  for _ in 0..minutes * ticks_per_minute { tree.endure(temperature) }
  tree
}

test "a whole night at the frost point costs nothing" {
  expect after(480, -2 * degree).blossoms() == 40
}

test "the loss grows with both the cold and the time" {
  expect after(15, -3 * degree).blossoms() == 35
  expect after(30, -3 * degree).blossoms() == 30
  expect after(15, -5 * degree).blossoms() == 25
}

test "the cold is measured against the night's own frost point" {
  trees = [-3, -2, -1].map(point => after(15, -3 * degree, frost_point: point * degree))
  expect trees.map(tree => tree.blossoms()) == [40, 35, 30]
  expect trees.map(tree => tree.is_freezing()) == [false, true, true]
}

test "a tree can't lose more blossoms than it has" {
  expect after(480, -9 * degree).blossoms() == 0
}

test "warmth doesn't bring blossoms back" {
  var tree = after(15, -3 * degree)
  for _ in 0..100 { tree.endure(8 * degree) }
  expect tree.blossoms() == 35 and not tree.is_freezing()
}

test "the coldest moment is the first of a tie" {
  var tree = Tree(0, -2 * degree)
  for reading in [-1, -4, 2, -4, -3] { tree.endure(reading * degree) }
  expect tree.coldest_tick == 2 and tree.coldest() == -4 * degree
  expect tree.temperature() == -3 * degree and tree.is_freezing()
}
