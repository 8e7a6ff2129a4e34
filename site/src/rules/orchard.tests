import ./units { night_hours, night_ticks }

test "the forecast runs straight from hour to hour, right up to sunrise" {
  creek = orchards[2]
  expect [0, 90, 180, 270, night_ticks].map(tick => creek.forecast_at(tick))
    == [0, -1_000_000, -2_000_000, -2_500_000, -2_000_000]
}

test "every night has a forecast for each hour, and three goals that rise" {
  for orchard in orchards {
    expect orchard.forecast.size == night_hours + 1
    expect orchard.goals.size == 3 and orchard.goals == orchard.goals.sorted()
  }
}
