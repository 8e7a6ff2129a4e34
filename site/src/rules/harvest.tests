import ./grid
import ./orchard { orchards }

test "there's no harvest before sunrise" { expect pick(Night(orchards[0])) is none }

test "the coldest tree is at the bottom of the hollow" {
  var night = Night(orchards[0])
  while not night.is_over() { night.advance(false) }
  lowest = grid.plots.min_by(plot => orchards[0].millimeters_at(plot.cell))
  expect grid.plots[coldest_tree(survey(night, night))] == lowest
}

test "a goal is met by exactly that many peaches" {
  expect [0, 9, 10, 29, 30, 99].map(peaches => stars([10, 20, 30], peaches)) == [0, 0, 1, 2, 3, 3]
}
