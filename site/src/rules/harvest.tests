// These also check that the game is worth playing, with the players that README.md describes.
import ./advice { advise }
import ./fan { Fan, angle_between }
import ./grid
import ./orchard { Orchard, orchards }
import ./units { degree }

const ticks_per_second = 20

fn play(orchard: Orchard, holds: fn(Night) -> Bool) -> Harvest {
  var night = Night(orchard)
  while not night.is_over() { night.advance(holds(night)) }
  pick(night) else panic("the night is over")
}

const bearings: List<Int> = grid.plots.map(plot => plot.cell.bearing())
const glances: List<Int> = List.filled_by(24, i => 15 * i)

// How much the trees in the fan's draft are below the temperature that the aimer worries at.
fn need(night: Night, heading: Int, worry: Int) -> Int {
  fan = Fan { heading: heading % 360, is_held: true }
  var total = 0
  for i, tree in night.trees {
    if tree.temperature() < worry and tree.blossoms() > 0 {
      total += (worry - tree.temperature()) * fan.draft(bearings[i])
    }
  }

  total
}

// The aimer holds the fan when it's squarely on trees that need it about half as much as any do.
fn wants_to_hold(night: Night, worry: Int) -> Bool {
  here = need(night, night.fan.heading, worry)
  here > 0
    and here >= need(night, night.fan.heading + 3, worry)
    and glances.all(heading => 100 * here >= 45 * need(night, heading, worry))
}

// Each of its holds lasts at least half a second.
fn aim(orchard: Orchard, worry: Int = -16 * degree / 10) -> Int {
  var held_for = 0
  play(orchard, night => {
    is_held = 0 < held_for < ticks_per_second / 2 or wants_to_hold(night, worry)
    held_for = if is_held { held_for + 1 } else { 0 }
    is_held
  }).peaches
}

// How many ticks the button is down, and then up.
const rhythms = [(5, 10), (10, 10), (20, 20), (40, 20)]

fn tap(orchard: Orchard, from_second: Int, rhythm: (Int, Int)) -> Int {
  (first, (down, up)) = (from_second * ticks_per_second, rhythm)
  play(
    orchard,
    night => night.tick() >= first and (night.tick() - first) % (down + up) < down,
  ).peaches
}

fn lean(orchard: Orchard, from_second: Int, heading: Int) -> Int {
  first = from_second * ticks_per_second
  play(orchard, night => night.tick() >= first and night.fan.heading == heading).peaches
}

// The beginner holds once the fan is within `slack` degrees of the way that the advice names, and
// lets go 0.4 seconds after it says to.
fn follow_advice(orchard: Orchard, slack: Int) -> Int {
  var release: Int? = none
  play(orchard, night => {
    advice = advise(night)
    if not night.fan.is_held {
      release = none
      return advice is :frost(way) and angle_between(night.fan.heading, 45 * Int(way)) <= slack
    }

    if release is none and advice != :warming { release = night.tick() + 8 }
    if release is some(tick) { night.tick() < tick } else { true }
  }).peaches
}

test "the aimer earns three stars, whether it worries a little early or a little late" {
  (orchard, tenths) = (orchards[each(0..5)], each(-14, -16, -18))
  expect stars(orchard.goals, aim(orchard, worry: tenths * degree / 10)) == 3
}

test "the aimer earns none if it starts at dusk, on trees that are still warm" {
  orchard = orchards[each(0..5)]
  expect stars(orchard.goals, aim(orchard, worry: 4 * degree)) == 0
}

test "each tapper earns two stars at most, and 75 peaches fewer than the aimer" {
  set_time_limit(3m)
  orchard = orchards[each(0..5)]
  aimed = aim(orchard)
  for second in [0, 25, 40] {
    for rhythm in rhythms {
      tapped = tap(orchard, second, rhythm)
      expect stars(orchard.goals, tapped) <= 2 and tapped <= aimed - 75
    }
  }
}

test "each leaner earns one star at most, and 75 peaches fewer than the aimer" {
  set_time_limit(3m)
  orchard = orchards[each(0..5)]
  aimed = aim(orchard)
  for second in [0, 25] {
    for heading in 0..360 by 45 {
      leaned = lean(orchard, second, heading)
      expect stars(orchard.goals, leaned) <= 1 and leaned <= aimed - 75
    }
  }
}

test "leaving the fan to turn earns none" {
  orchard = orchards[each(0..5)]
  expect stars(orchard.goals, play(orchard, _ => false).peaches) == 0
}

// A compass point takes in 22 degrees to each side, and a player may hold as soon as the fan's
// there.
test "doing as the advice says, but letting go late, earns a star, and two at Home Hollow" {
  (orchard, slack) = (orchards[each(0..5)], each(0, 22))
  least = if orchard.name == "Home Hollow" { 2 } else { 1 }
  expect stars(orchard.goals, follow_advice(orchard, slack)) >= least
}

test "there's no harvest before sunrise" { expect pick(Night(orchards[0])) is none }

test "the coldest tree is at the bottom of the hollow" {
  harvest = play(orchards[0], _ => false)
  lowest = grid.plots.min_by(plot => orchards[0].millimeters_at(plot.cell))
  expect grid.plots[harvest.coldest_tree()] == lowest
}

test "a goal is met by exactly that many peaches" {
  expect [0, 9, 10, 29, 30, 99].map(peaches => stars([10, 20, 30], peaches)) == [0, 0, 1, 2, 3, 3]
}
