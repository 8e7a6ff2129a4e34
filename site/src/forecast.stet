import ./chart { Chart, Line, Scale }
import ./rules/orchard { Orchard }
import ./rules/units { from_celsius, ticks_per_hour }
import ./words

// The night's forecast, with a dot at this tick.
pub view Forecast(orchard: Orchard, tick: Int) {
  live hourly = orchard.forecast.map(degrees => from_celsius(degrees))

  <figure id="forecast">
    <figcaption>
      "Forecast: down to {words.degrees(@hourly.min() else 0)}, colder in hollows"
    </figcaption>
    <Chart
      label="The forecast for each hour"
      scale={Scale { top: 1.2, bottom: -3.8 }}
      dot={(tick, orchard.forecast_at(tick))}
    >
      <Line temperatures={@hourly} spacing={ticks_per_hour}/>
    </Chart>
  </figure>
}
