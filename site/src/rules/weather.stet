// What one night brings, wherever it's played.
import ./units { from_celsius, ticks_per_hour }

pub data Weather {
  // Blossoms begin to die below this temperature.
  frost_point: Int,
  // The temperature of the warm layer at dusk, in degrees.
  warm_layer: F64,
  // The temperature that open ground is cooling toward at each hour, from 10 pm to 6 am.
  forecast: List<F64>,
}

// The forecast runs in a straight line from each hour to the next.
pub fn Weather.forecast_at(self, tick: Int) -> Int {
  hour = min(tick / ticks_per_hour, @forecast.size - 2)
  (from, to) = (from_celsius(@forecast[hour]), from_celsius(@forecast[hour + 1]))
  from + (to - from) * (tick - hour * ticks_per_hour) / ticks_per_hour
}
