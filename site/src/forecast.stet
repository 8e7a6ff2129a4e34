import ./chart { Chart, Line, Scale }
import ./rules/units { from_celsius, ticks_per_hour }
import ./rules/weather { Weather }
import ./words

// The night's forecast, with a dot at this tick.
pub view Forecast(weather: Weather, tick: Int) {
  live hourly = weather.forecast.map(degrees => from_celsius(degrees))

  <figure id="forecast">
    <figcaption>
      "Forecast: down to {words.degrees(@hourly.min() else 0)}, colder in hollows"
    </figcaption>
    <Chart
      label="The forecast for each hour"
      scale={Scale.around(weather.frost_point, 3.2, 1.8)}
      frost_point={weather.frost_point}
      dot={(tick, weather.forecast_at(tick))}
    >
      <Line temperatures={@hourly} spacing={ticks_per_hour}/>
    </Chart>
  </figure>
}
