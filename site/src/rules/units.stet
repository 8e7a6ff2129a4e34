// The measures that the rules share.

// Temperatures are whole millionths of a degree Celsius, so moving warmth never rounds any away.
pub const degree = 1_000_000

// The night passes in ticks, from 10 pm to 6 am.
pub const ticks_per_minute = 3
pub const ticks_per_hour = 60 * ticks_per_minute
pub const night_hours = 8
pub const night_ticks = night_hours * ticks_per_hour

pub fn celsius(temperature: Int) -> F64 { F64(temperature) / F64(degree) }

pub fn from_celsius(degrees: F64) -> Int { (degrees * F64(degree)).round().to_int_clamped() }
