test "sixty trees stand in seven rows, named from the northwest" {
  expect plots.size == 60
  expect plots[0] == Plot { name: "A1", cell: Cell { x: -5, y: -9 } }
  expect plots[59] == Plot { name: "G6", cell: Cell { x: 5, y: 9 } }
}

test "a cell knows its own place" {
  for i, cell in cells { expect cell.index() == i }
}

test "bearings go clockwise from north" {
  around = [(0, -5), (5, -5), (5, 0), (0, 5), (-5, 0)]
  expect around.map(((x, y)) => Cell { x, y }.bearing()) == [0, 45, 90, 180, 270]
}

test "every pair of neighbors is linked once, and nothing wraps round an edge" {
  expect links.size == 2 * 25 * 24 + 2 * 24 * 24
  expect Set.of(links.map(it => (min(it.a, it.b), max(it.a, it.b)))).size == links.size
  for link in links {
    (a, b) = (cells[link.a], cells[link.b])
    expect max((a.x - b.x).abs(), (a.y - b.y).abs()) == 1
  }
}
