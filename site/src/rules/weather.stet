// What one night brings, wherever it's played.
import ./units { degree, from_celsius, ticks_per_hour }

pub data Weather {
  // Blossoms begin to die below this temperature.
  frost_point: Int,
  // The temperature of the warm layer at dusk, in degrees.
  warm_layer: F64,
  // The temperature that open ground is cooling toward at each hour, from 10 pm to 6 am.
  forecast: List<F64>,
}

// The forecast runs in a straight line from each hour to the next.
pub fn Weather.forecast_at(self, tick: Int) -> Int {
  hour = min(tick / ticks_per_hour, @forecast.size - 2)
  (from, to) = (from_celsius(@forecast[hour]), from_celsius(@forecast[hour + 1]))
  from + (to - from) * (tick - hour * ticks_per_hour) / ticks_per_hour
}

// The nights of a spring, in order. Each is named for how far the trees have grown.
pub table Growth | title: Str {
  pink_bud       | "Pink Bud"
  full_bloom     | "Full Bloom"
  petal_fall     | "Petal Fall"
}

// The blossoms get more tender as they grow.
pub fn Growth.weather(self) -> Weather {
  (frost_point, warm_layer, forecast) = match self {
    :pink_bud => (-3, 4.0, [-1.5, -2.8, -3.2, -3.2, -2.9, -2.5, -2.2, -2.0, -2.0])
    :full_bloom => (-2, 6.0, [0.0, -1.6, -2.4, -1.2, -1.0, -1.2, -2.2, -2.5, -1.4])
    :petal_fall => (-1, 5.0, [0.5, -0.3, -0.5, -0.6, -0.7, -0.9, -1.1, -1.4, -2.0])
  }

  Weather { frost_point: frost_point * degree, warm_layer, forecast: forecast.list() }
}
