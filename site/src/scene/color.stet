// Red, green and blue run from 0 to 255, and alpha from 0 to 1.
pub data Color { red: F64, green: F64, blue: F64, alpha: F64 = 1.0 }

pub fn hex(code: Int, alpha: F64 = 1.0) -> Color {
  Color { red: F64(code >> 16), green: F64((code >> 8) & 255), blue: F64(code & 255), alpha }
}

pub fn blend(from: F64, to: F64, part: F64) -> F64 { from + (to - from) * part }

// Rises smoothly from 0 to 1 as `value` goes from `from` to `to`.
pub fn ease(value: F64, from: F64, to: F64) -> F64 {
  part = ((value - from) / (to - from)).clamp(0.0, 1.0)
  part * part * (3.0 - 2.0 * part)
}

// A number from 0 to 1 that looks random, and is always the same for the same seeds.
pub fn scatter(seed: Int, salt: Int) -> F64 {
  ((F64(seed) * 12.9898 + F64(salt) * 78.233).sin() * 43758.5453).floor_mod(1.0)
}

pub fn Color.toward(self, other: Color, part: F64) -> Color {
  Color {
    red: blend(@red, other.red, part),
    green: blend(@green, other.green, part),
    blue: blend(@blue, other.blue, part),
    alpha: blend(@alpha, other.alpha, part),
  }
}

pub fn Color.faded(self, opacity: F64) -> Color { Color { ..self, alpha: @alpha * opacity } }

pub fn Color.css(self) -> Text {
  "rgb({byte(@red)} {byte(@green)} {byte(@blue)} / {F64(byte(@alpha * 255.0)) / 255.0})"
}

pub fn byte(level: F64) -> u8 { u8((level + 0.5).to_int_clamped(0, 255)) }

// The color at `value`, on a scale whose stops are in rising order.
pub fn along(stops: [(F64, Color)], value: F64) -> Color {
  if value <= stops[0].0 { return stops[0].1 }
  for i in 1..stops.size {
    (from, to) = (stops[i - 1], stops[i])
    if value <= to.0 {
      return from.1.toward(to.1, (value - from.0) / (to.0 - from.0))
    }
  }

  stops[stops.size - 1].1
}
