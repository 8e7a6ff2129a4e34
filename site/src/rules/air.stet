// The air over the orchard, and the four things that happen to it. Each cell of the ground has a
// column of two layers that hold the same amount of air, so their temperatures add up as heat does.
import ./units { degree }

// `low` is the temperature among the trees, and `high` that of the warm layer above them.
pub data Column { ground: Int, low: Int, high: Int }

// Two neighboring cells, by their places in the list of columns.
pub data Link { a: Int, b: Int }

// A part of a whole, in ten thousandths.
pub const whole = 10_000
pub type Share = Int where 0 <= it <= whole

// A pool of cold air is at rest once it's this much colder for each millimeter of depth.
const chill_per_millimeter = 1200

// Each of these is how many ticks its process would take to finish, if it kept its first pace.
const drain_ticks = 120
const spread_ticks = 8
const cooling_ticks = 110

// At most one part in this many of a cell's cold can slide to one neighbor in a tick.
const slide_limit = 16

pub spec fn heat(columns: [Column]) -> Int { columns.sum(column => column.low + column.high) }

pub spec fn heat_overhead(columns: [Column]) -> Int { columns.sum(column => column.high) }

// No air in either layer is warmer than the ceiling.
pub spec fn is_at_most(columns: [Column], ceiling: Int) -> Bool {
  every column in columns { column.low <= ceiling and column.high <= ceiling }
}

// The heat among the trees on all the ground that lies below a contour line.
pub spec fn heat_below(columns: [Column], contour: Int) -> Int {
  columns.sum(column => if column.ground < contour { column.low } else { 0 })
}

// The ground gives up heat to the clear sky. Warmer air loses it faster, which is why warmth that's
// brought down too early is gone before it's needed.
pub fn cool(edit columns: [Column], toward: Int) {
  claim heat(columns) <= heat(old columns)
  claim every i, before in old columns {
    columns[i].low <= before.low and columns[i] == Column { ..before, low: columns[i].low }
  }

  for edit column in columns {
    if column.low > toward { column.low -= (column.low - toward) / cooling_ticks }
  }
}

// Cold air slides along each link to the lower cell, and the air that it displaces rises.
pub fn drain(edit columns: [Column], links: [Link]) {
  claim heat(columns) == heat(old columns)
  claim every i, before in old columns { columns[i] == Column { ..before, low: columns[i].low } }
  claim every ceiling: Int {
    if is_at_most(old columns, ceiling) { is_at_most(columns, ceiling) }
  }

  // No cold ever climbs over a contour line, so the ground below one never gains by draining.
  claim every contour: Int {
    heat_below(columns, contour) <= heat_below(old columns, contour)
  }

  // And cold does cross a contour line, if there's any slope that it's free to slide down.
  claim if any link in links { is_sliding(old columns, link) } {
    any contour: Int {
      heat_below(columns, contour) < heat_below(old columns, contour)
    }
  }

  // Until some cold has slid, this means nothing. After that, it's the first line that was crossed.
  spec var crossed = 0
  for at, link in links {
    invariant Int.min_value() <= crossed <= Int.max_value()
    invariant heat_below(columns, crossed) < heat_below(old columns, crossed)
      or (columns == old columns
        and every done in links[..at] { not is_sliding(old columns, done) })

    spec is_first = columns == old columns
    if columns[link.a].ground > columns[link.b].ground {
      slide(edit columns, link.a, link.b)
    } else if columns[link.b].ground > columns[link.a].ground {
      slide(edit columns, link.b, link.a)
    }

    spec crossed = if is_first {
      max(columns[link.a].ground, columns[link.b].ground)
    } else {
      crossed
    }
  }
}

spec fn is_sliding(columns: [Column], link: Link) -> Bool {
  a = columns.get(link.a) else return false
  b = columns.get(link.b) else return false
  can_slide(a, b) or can_slide(b, a)
}

// The ground falls, the air below is no colder, and the air above is colder than the layer over it.
spec fn can_slide(upper: Column, lower: Column) -> Bool {
  upper.ground > lower.ground and upper.low <= lower.low and upper.low <= upper.high - 100
}

fn slide(edit columns: [Column], from: Int, to: Int) {
  cold = sliding_cold(columns[from], columns[to])
  columns[from].low += cold
  columns[to].low -= cold
}

// Only air that's colder than the layer over it is heavy enough to slide, and it stops when the
// pool below has backed up to meet it.
fn sliding_cold(upper: Column, lower: Column) -> Int {
  claim 0 <= result <= upper.warmth_overhead()
  claim if can_slide(upper, lower) { result > 0 }

  room = (upper.ground - lower.ground) * chill_per_millimeter + lower.low - upper.low
  max(min(room / drain_ticks, (upper.high - upper.low) / slide_limit), 0)
}

// The warm layer quickly evens itself out, so a patch that was drawn down borrows from the rest.
// That's what makes aiming pay: warmth that's wasted on high ground is lost to the hollows too.
pub fn spread(edit columns: [Column], links: [Link]) {
  claim heat(columns) == heat(old columns)
  claim every i, before in old columns { columns[i] == Column { ..before, high: columns[i].high } }
  claim every ceiling: Int {
    if is_at_most(old columns, ceiling) { is_at_most(columns, ceiling) }
  }

  for link in links {
    flow = (columns[link.a].high - columns[link.b].high) / spread_ticks
    columns[link.a].high -= flow
    columns[link.b].high += flow
  }
}

// Each layer has gone this share of the way to their mean, if the upper one was the warmer.
pub spec fn is_stirred(before: Column, after: Column, share: Share) -> Bool {
  opaque

  warmth = max(before.high - before.low, 0) * share / (2 * whole)
  after.low == before.low + warmth
    and after.high == before.high - warmth
    and after.ground == before.ground
}

// Stirs the two layers together. A whole share would leave them at the same temperature.
pub fn Column.mix(edit self, share: Share) {
  claim is_stirred(old self, self, share)
  claim @low + @high == old @low + old @high and @ground == old @ground

  // The trees never end up colder than they were, or warmer than the layer that was drawn on.
  claim @low == old @low or old @low < @low <= @high
  claim if share == 0 { self == old self }

  // Any draft at all brings some down, if the layer is a tenth of a degree warmer.
  claim if share > 0 and old @high - old @low >= degree / 10 { @low > old @low }

  warmth = @warmth_overhead() * share / (2 * whole)
  @low += warmth
  @high -= warmth
}

pub fn Column.warmth_overhead(self) -> Int { max(@high - @low, 0) }
