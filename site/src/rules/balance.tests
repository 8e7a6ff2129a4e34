// These check that the game is worth playing, with the players that README.md describes.
import ./fan { Fan, angle_between }
import ./grid
import ./harvest { pick, stars }
import ./message { Message }
import ./night { Night }
import ./orchard { Mode, Orchard, orchards }
import ./spring { Spring }
import ./units { degree }

const ticks_per_second = 20

// In a spring, the player does the same on every night.
fn play(orchard: Orchard, mode: Mode, holds: fn(Night) -> Bool) -> Int {
  var spring = Spring()
  loop {
    var night = if mode == :one_night { Night(orchard) } else { spring.dusk(orchard) }
    while not night.is_over() { night.advance(holds(night)) }
    if pick(night) is some(peaches) { return peaches }
    spring.finish(night)
  }
}

const tree_bearings: List<Int> = grid.plots.map(plot => plot.cell.bearing())
const glances: List<Int> = List.filled_by(24, i => 15 * i)

// How much the trees in the fan's draft are below the temperature that the aimer worries at.
fn need(night: Night, heading: Int, worry: Int) -> Int {
  fan = Fan { heading: heading % 360, is_held: true }
  var total = 0
  for i, tree in night.trees {
    if tree.temperature() < worry and tree.blossoms() > 0 {
      total += (worry - tree.temperature()) * fan.draft(tree_bearings[i])
    }
  }

  total
}

// The aimer holds the fan when it's squarely on trees that need it about half as much as any do.
fn wants_to_hold(night: Night, worry: Int) -> Bool {
  here = need(night, night.fan.heading, worry)
  here > 0
    and here >= need(night, night.fan.heading + 3, worry)
    and glances.all(heading => 100 * here >= 45 * need(night, heading, worry))
}

// Each of its holds lasts at least half a second. `worry` is for a frost point of −2°, and moves
// along with it.
fn aim(orchard: Orchard, mode: Mode, worry: Int = -16 * degree / 10) -> Int {
  var held_for = 0
  play(orchard, mode, night => {
    if night.tick() == 0 { held_for = 0 }
    tonight = worry + night.weather.frost_point + 2 * degree
    is_held = 0 < held_for < ticks_per_second / 2 or wants_to_hold(night, tonight)
    held_for = if is_held { held_for + 1 } else { 0 }
    is_held
  })
}

// How many ticks the button is down, and then up.
const rhythms = [(5, 10), (10, 10), (20, 20), (40, 20)]

fn tap(orchard: Orchard, mode: Mode, from_second: Int, rhythm: (Int, Int)) -> Int {
  (first, (down, up)) = (from_second * ticks_per_second, rhythm)
  play(
    orchard,
    mode,
    night => night.tick() >= first and (night.tick() - first) % (down + up) < down,
  )
}

fn lean(orchard: Orchard, mode: Mode, from_second: Int, heading: Int) -> Int {
  first = from_second * ticks_per_second
  play(orchard, mode, night => night.tick() >= first and night.fan.heading == heading)
}

// The beginner holds once the fan is within `slack` degrees of the way that the advice on the
// screen names, and lets go 0.4 seconds after it says to.
fn follow_advice(orchard: Orchard, mode: Mode, slack: Int) -> Int {
  var release: Int? = none, message = Message(Night(orchard))
  play(orchard, mode, night => {
    if night.tick() == 0 { message = Message(night) } else { message.follow(night) }
    advice = message.advice
    if not night.fan.is_held {
      release = none
      return advice is :frost(way) and angle_between(night.fan.heading, 45 * Int(way)) <= slack
    }

    if release is none and advice != :warming { release = night.tick() + 8 }
    if release is some(tick) { night.tick() < tick } else { true }
  })
}

test "the aimer earns three stars, whether it worries a little early or a little late" {
  (orchard, mode, tenths) = (orchards[each(0..5)], Mode.all[each(0..2)], each(-14, -16, -18))
  expect stars(orchard.goals_for(mode), aim(orchard, mode, worry: tenths * degree / 10)) == 3
}

test "the aimer earns none if it starts at dusk, on trees that are still warm" {
  (orchard, mode) = (orchards[each(0..5)], Mode.all[each(0..2)])
  expect stars(orchard.goals_for(mode), aim(orchard, mode, worry: 4 * degree)) == 0
}

test "each tapper earns two stars at most, and 75 peaches fewer than the aimer" {
  set_time_limit(3m)
  (orchard, mode) = (orchards[each(0..5)], Mode.all[each(0..2)])
  aimed = aim(orchard, mode)
  for second in [0, 25, 40] {
    for rhythm in rhythms {
      tapped = tap(orchard, mode, second, rhythm)
      expect stars(orchard.goals_for(mode), tapped) <= 2 and tapped <= aimed - 75
    }
  }
}

test "each leaner earns one star at most, and 75 peaches fewer than the aimer" {
  set_time_limit(3m)
  (orchard, mode) = (orchards[each(0..5)], Mode.all[each(0..2)])
  aimed = aim(orchard, mode)
  for second in [0, 25] {
    for heading in 0..360 by 45 {
      leaned = lean(orchard, mode, second, heading)
      expect stars(orchard.goals_for(mode), leaned) <= 1 and leaned <= aimed - 75
    }
  }
}

test "leaving the fan to turn earns none" {
  (orchard, mode) = (orchards[each(0..5)], Mode.all[each(0..2)])
  expect stars(orchard.goals_for(mode), play(orchard, mode, _ => false)) == 0
}

// A compass point takes in 22 degrees to each side, and a player may hold as soon as the fan's
// there.
test "doing as the advice says, but letting go late, earns a star, and two at Home Hollow" {
  (orchard, mode, slack) = (orchards[each(0..5)], Mode.all[each(0..2)], each(0, 22))
  least = if orchard.name == "Home Hollow" { 2 } else { 1 }
  expect stars(orchard.goals_for(mode), follow_advice(orchard, mode, slack)) >= least
}

test "the idler and the aimer get exactly these harvests from the five single nights" {
  expect orchards.map(it => play(it, :one_night, _ => false)) == [1614, 1307, 1191, 1727, 1111]
  expect orchards.map(it => aim(it, :one_night)) == [2295, 2136, 2030, 2291, 1937]
}
