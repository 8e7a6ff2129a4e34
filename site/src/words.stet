// How nights, times and temperatures are written.
import ./rules/units { degree, ticks_per_minute }
import ./rules/weather { Growth }

pub fn night_number(growth: Growth) -> Text { "night {Int(growth) + 1}" }

pub fn night_title(growth: Growth) -> Text {
  "{growth.title}, {night_number(growth)} of {Growth.all.size}"
}

fn minute_of_day(tick: Int) -> Int { (22 * 60 + tick / ticks_per_minute) % (24 * 60) }

pub fn hour_and_minute(tick: Int) -> Text {
  minutes = minute_of_day(tick)
  "{(minutes / 60 + 11) % 12 + 1}:{(minutes % 60).zero_pad(2)}"
}

pub fn clock(tick: Int) -> Text {
  "{hour_and_minute(tick)} {if minute_of_day(tick) < 12 * 60 { "am" } else { "pm" }}"
}

// This rounds down, so that a tree that's below the frost point never seems to be just at it.
pub fn tenths(temperature: Int) -> Text {
  count = temperature.floor_div(degree / 10)
  "{if count < 0 { "−" } else { "" }}{count.abs() / 10}.{count.abs() % 10}"
}

pub fn degrees(temperature: Int) -> Text { "{tenths(temperature)}°" }

pub fn whole_degrees(temperature: Int) -> Text { degrees(temperature).replace(".0", "") }
