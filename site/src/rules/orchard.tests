import ./units { night_hours, night_ticks }
import ./weather { Growth }

test "the forecast runs straight from hour to hour, right up to sunrise" {
  creek = orchards[2].weather
  expect [0, 90, 180, 270, night_ticks].map(tick => creek.forecast_at(tick))
    == [0, -800_000, -1_600_000, -2_250_000, -1_400_000]
}

test "every night has a forecast for each hour, and three goals that rise" {
  expect Growth.all.all(growth => growth.weather().forecast.size == night_hours + 1)
  for orchard in orchards {
    expect orchard.weather.forecast.size == night_hours + 1
    for goals in [orchard.goals, orchard.spring_goals] {
      expect goals.size == 3 and goals == goals.sorted()
    }
  }
}

test "each night's weather is true to its story" {
  nights = orchards.map(orchard => orchard.weather)
  (home, creek, thin, black) = (nights[0], nights[2], nights[3], nights[4])
  for hour in 1..night_hours {
    expect 0.0 <= home.forecast[hour] - home.forecast[hour + 1] < 0.5
    expect thin.forecast[hour] > thin.forecast[night_hours]
  }

  cold_spells = List
    .filled_by(night_hours, hour => creek.forecast[hour] >= -2.0 > creek.forecast[hour + 1])
    .count(it => it)
  expect cold_spells == 2
  for other in nights {
    expect other == thin or thin.warm_layer < 0.6 * other.warm_layer
    expect other == black or black.forecast.sum() < other.forecast.sum()
    expect other == black or black.forecast.any(low => other.forecast.all(it => low < it))
  }
}
