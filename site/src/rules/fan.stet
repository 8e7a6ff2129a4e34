// The fan: where it points, and how hard it stirs the air at each place.
import ./air { Share }

// In degrees, clockwise from north.
pub type Bearing = Int where 0 <= it < 360

pub const degrees_per_tick = 3

// The draft fades to nothing this many degrees to each side of the fan's heading.
pub const half_width = 28

// How much of the air is stirred in one tick, in the middle of the draft.
const turning_share = 40
const held_share = 1600

pub data Fan { heading: Bearing = 0, is_held: Bool = false }

// The fan one tick later.
pub fn Fan.next(self, is_held: Bool) -> Fan {
  claim result.is_held == is_held
  claim (result.heading == @heading) == is_held
  claim is_held or (result.heading - @heading).floor_mod(360) == degrees_per_tick

  Fan { heading: if is_held { @heading } else { (@heading + degrees_per_tick) % 360 }, is_held }
}

pub fn angle_between(a: Bearing, b: Bearing) -> Int {
  claim 0 <= result <= 180
  claim (a + result) % 360 == b or (b + result) % 360 == a

  apart = (a - b).abs()
  min(apart, 360 - apart)
}

// How much of the air is stirred in one tick, at this bearing from the fan.
pub fn Fan.draft(self, bearing: Bearing) -> Share {
  claim (result > 0) == (angle_between(@heading, bearing) < half_width)

  off = angle_between(@heading, bearing)
  if off >= half_width { return 0 }
  strongest = if @is_held { held_share } else { turning_share }
  strongest - strongest * off * off / (half_width * half_width)
}

pub proof fn a_held_fan_blows_harder(heading: Bearing, bearing: Bearing) {
  claim Fan { heading, is_held: true }.draft(bearing) >= 3 * Fan { heading }.draft(bearing)
}
