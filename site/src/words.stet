// How times and temperatures are written.
import ./rules/units { degree, ticks_per_minute }

pub fn clock(tick: Int) -> Text {
  minutes = (22 * 60 + tick / ticks_per_minute) % (24 * 60)
  hour = minutes / 60
  "{(hour + 11) % 12 + 1}:{(minutes % 60).zero_pad(2)} {if hour < 12 { "am" } else { "pm" }}"
}

// This rounds down, so that a tree that's below the frost point never seems to be just at it.
pub fn degrees(temperature: Int) -> Text {
  tenths = temperature.floor_div(degree / 10)
  "{if tenths < 0 { "−" } else { "" }}{tenths.abs() / 10}.{tenths.abs() % 10}°"
}
