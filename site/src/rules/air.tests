fn column(ground: Int, low: Int, high: Int) -> Column {
  Column { ground, low: low * degree, high: high * degree }
}

fn chain(size: Int) -> List<Link> { List.filled_by(size - 1, i => Link { a: i, b: i + 1 }) }

test "cold drains until the hollow is 1.2 degrees colder for each meter" {
  var columns = [column(2000, 0, 6), column(0, 0, 6)]
  for _ in 0..2000 { drain(edit columns, chain(2)) }
  expect (columns[0].low - 1_200_000).abs() < 100 and (columns[1].low + 1_200_000).abs() < 100
}

// The first slope gives 1.2 / 120 degrees, and the second a 120th of the 1.19 that's left.
test "a hollow takes cold from both sides" {
  var columns = [column(1000, 0, 6), column(0, 0, 6), column(1000, 0, 6)]
  drain(edit columns, chain(3))
  expect columns.map(it => it.low) == [10_000, -19_916, 9_916]
}

test "a pool doesn't climb out of its hollow, or cross level ground" {
  before = [column(500, 3, 6), column(0, -9, 6), column(0, 3, 6)]
  var columns = copy before
  drain(edit columns, chain(3))
  expect columns == before
}

test "mixing meets in the middle at most" {
  var stirred = column(0, -4, 6), breezy = column(0, -4, 6)
  stirred.mix(whole)
  breezy.mix(whole / 5)
  expect stirred == column(0, 1, 1) and breezy == column(0, -3, 5)
}

test "mixing does nothing once the layer overhead is spent" {
  high = each(-4, -6)
  var spent = column(0, -4, high)
  spent.mix(whole)
  expect spent == column(0, -4, high)
}

test "a drawn-down patch of the warm layer borrows from its neighbor" {
  var columns = [column(0, -1, 0), column(0, -1, 6)]
  for _ in 0..5000 { spread(edit columns, chain(2)) }
  expect columns.all(it => (it.high - 3 * degree).abs() <= spread_ticks / 2 and it.low == -degree)
}

test "warmer air loses heat faster, and the sky warms nothing" {
  var columns = [column(0, 2, 6), column(0, -1, 6), column(0, -7, 6)]
  cool(edit columns, -4 * degree)
  expect columns.map(it => it.low) == [1_945_455, -1_027_272, -7_000_000]
}
