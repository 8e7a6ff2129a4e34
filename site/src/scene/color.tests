test "a scale blends between its stops, and holds its ends" {
  stops = [(0.0, hex(0x000000)), (2.0, hex(0xc86400)), (4.0, hex(0xc86400, alpha: 0.0))]
  expect [-1.0, 1.0, 9.0].map(value => along(stops, value).css())
    == ["rgb(0 0 0 / 1)", "rgb(100 50 0 / 1)", "rgb(200 100 0 / 0)"]
}
