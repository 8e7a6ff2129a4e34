// The advice that's on the screen, which stays up long enough to read.
import ./advice { Advice, advise, is_dying }
import ./fan { Bearing }
import ./grid
import ./night { Night }

// Two seconds of play.
const reading_ticks = 40

const tree_bearings: List<Bearing> = grid.plots.map(plot => plot.cell.bearing())

// `since` is the tick at which the message came up.
pub type Message {
  pub readonly advice: Advice,
  pub readonly since: Int,
  pub readonly is_for_hold: Bool,
}
  claim @is_for_hold or @advice is :wait | :frost_near(_) | :frost(_) | :all_lost

// Puts up the message that fits now.
pub fn Message.new(night: Night) -> Message {
  claim result.advice == advise(night) and result.since == night.tick()
  claim result.is_for_hold == night.fan.is_held

  Message { advice: advise(night), since: night.tick(), is_for_hold: night.fan.is_held }
}

// Call this after each of the night's ticks.
pub fn Message.follow(edit self, night: Night) {
  spec before = old self
  spec fits = advise(night)
  spec is_turning = not before.is_for_hold and not night.fan.is_held
  spec is_frost = any tree in night.trees { is_dying(tree, night) }
  spec is_all_lost = every tree in night.trees { tree.blossoms() == 0 }
  spec is_still_true =
    (before.advice is :frost(_)) == is_frost and (before.advice == :all_lost) == is_all_lost

  // While the fan turns, a message stays for two seconds, and then for as long as it fits, unless
  // it has become wrong about whether blossoms are dying or all lost. Otherwise the one that fits
  // comes up, and its time starts now. The 40 is written out, so that it checks `reading_ticks`.
  claim if is_turning
      and is_still_true
      and (night.tick() < before.since + 40 or before.advice == fits) {
    self == before
  } else {
    @advice == fits and @since == night.tick()
  }

  claim @is_for_hold == night.fan.is_held

  // However long a message stays, the screen never hides a frost, or warns of one that's over.
  claim (@advice is :frost(_)) == (is_frost and not night.fan.is_held)
  claim if @advice == :wait { not is_frost }
  claim if @advice == :not_needed {
    every i, tree in night.trees {
      not is_dying(tree, night) or night.fan.draft(tree_bearings[i]) == 0
    }
  }

  claim (@advice == :all_lost) == is_all_lost

  next = Message(night)
  is_read = next.since - @since >= reading_ticks
  if @is_for_hold or next.is_for_hold or is_news(@advice, next.advice) {
    self = next
  } else if is_read and next.advice != @advice {
    self = next
  }
}

// Whether a frost has begun or ended, or the last blossom has died. That can't wait.
fn is_news(shown: Advice, fitting: Advice) -> Bool {
  (shown is :frost(_)) != (fitting is :frost(_)) or (shown == :all_lost) != (fitting == :all_lost)
}
