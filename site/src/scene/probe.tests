test "a probe blends between cells, and holds the edge's value beyond it" {
  field = grid.cells.map(cell => F64(cell.x + 100 * cell.y))
  spots = [Point { x: -2.5, y: 3.25 }, Point { x: 12.0, y: 12.0 }, Point { x: -20.0, y: 14.0 }]
  expect spots.map(spot => Probe(spot).read(field)) == [322.5, 1212.0, 1188.0]
}
