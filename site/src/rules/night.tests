import ./orchard { orchards }

fn run(edit night: Night, ticks: Int, is_held: Bool) {
  for _ in 0..ticks { night.advance(is_held) }
}

fn column_at(night: Night, x: Int, y: Int) -> Column { night.columns[grid.Cell { x, y }.index()] }

// Home Hollow's hollow is in the southeast, and its knoll is in the northwest.
test "left alone, the hollow gets colder than the knoll and loses more" {
  var night = Night(orchards[0])
  run(edit night, night_ticks, false)
  expect column_at(night, 5, 3).low < column_at(night, -5, -3).low - degree
  (hollow, knoll) = (night.trees[42], night.trees[17])
  expect (grid.plots[42].cell, grid.plots[17].cell)
    == (grid.Cell { x: 5, y: 3 }, grid.Cell { x: -5, y: -3 })
  expect hollow.blossoms() == 0 and knoll.blossoms() > 30
  expect hollow.temperature() == column_at(night, 5, 3).low
}

test "holding warms the trees ahead, and spends the layer over them far more than elsewhere" {
  var held = Night(orchards[0])
  run(edit held, 30, false)
  var turning = copy held
  run(edit held, 40, true)
  run(edit turning, 40, false)
  expect held.fan.heading == 90 and turning.fan.heading == 210
  expect column_at(held, 7, 0).low > column_at(turning, 7, 0).low + degree
  expect column_at(held, 7, 0).high < column_at(turning, 7, 0).high - 18 * degree / 10
  expect column_at(held, -7, 0).high > 6 * degree - 6 * degree / 100
}

test "warmth that's wasted on the knoll is lost to the hollow too" {
  var held = Night(orchards[0])
  run(edit held, 105, false)
  var turning = copy held
  run(edit held, 360, true)
  run(edit turning, 360, false)
  expect held.fan.heading == 315
  expect column_at(held, 5, 3).high < column_at(turning, 5, 3).high - degree / 4
}

test "a tree that has nothing left to lose isn't counted as freezing" {
  var night = Night(orchards[0])
  run(edit night, night_ticks, false)
  expect night.trees.all(tree => tree.temperature() < -2 * degree)
  expect night.trees.count(tree => tree.blossoms() == 0) == 9 and night.freezing_count() == 51
}

test "nothing changes after sunrise" {
  var night = Night(orchards[0])
  run(edit night, night_ticks - 1, false)
  expect not night.is_over()
  night.advance(false)
  at_sunrise = copy night
  night.advance(true)
  expect night.is_over() and night == at_sunrise
}

test "no air is ever warmer than the layer was at dusk" (spells: List<(u8, Bool)>) {
  var night = Night(orchards[3])
  for (length, is_held) in spells[..min(spells.size, 6)] {
    run(edit night, length % 64, is_held)
    expect night.columns.all(it => max(it.low, it.high) <= 3_500_000)
  }
}

test "every night opens with the warm layer warmer than all the air below it" {
  orchard = orchards[each(0..5)]
  expect low_at_dusk(orchard.weather) == 1_500_000
  expect Night(orchard).columns.all(it => it.low <= it.high)
}

// The claims take `cell_bearings` on trust, so this finds the draft from the cells' places alone. A
// bearing is rounded to a whole degree, which leaves the draft's edge half a degree short of 28.
test "a tick stirs just the cells that lie within 28 degrees of the fan's heading" {
  var night = Night(orchards[0])
  for _ in 0..120 {
    still = in_still_air(night)
    night.advance(false)
    heading = F64(night.fan.heading).to_radians()
    for i, cell in grid.cells {
      if cell.distance() == 0.0 { continue }
      ahead = F64(cell.x) * heading.sin() - F64(cell.y) * heading.cos()
      is_in_draft = ahead / cell.distance() > (27.5).to_radians().cos()
      expect (night.columns[i] != still[i]) == is_in_draft
    }
  }
}
