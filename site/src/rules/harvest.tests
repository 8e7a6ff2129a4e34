// These also check that the game is worth playing: each night rewards the skill that it asks for.
import ./advice { advise }
import ./fan { Fan }
import ./grid
import ./orchard { Orchard, orchards }
import ./units { degree }

// How much the trees in the fan's draft are below the temperature that the grower worries at.
fn need(night: Night, heading: Int, worry: Int) -> Int {
  fan = Fan { heading: heading % 360, is_held: true }
  var total = 0
  for i, tree in night.trees {
    if tree.temperature() < worry and tree.blossoms() > 0 {
      total += (worry - tree.temperature()) * fan.draft(bearings[i])
    }
  }

  total
}

const bearings: List<Int> = grid.plots.map(plot => plot.cell.bearing())
const glances: List<Int> = List.filled_by(24, i => 15 * i)

// This grower holds the fan when it's squarely on trees that need it about half as much as any do.
fn wants_to_hold(night: Night, worry: Int) -> Bool {
  here = need(night, night.fan.heading, worry)
  here > 0
    and here >= need(night, night.fan.heading + 3, worry)
    and glances.all(heading => 100 * here >= 45 * need(night, heading, worry))
}

fn play(orchard: Orchard, holds: fn(Night) -> Bool) -> Harvest {
  var night = Night(orchard)
  while not night.is_over() { night.advance(holds(night)) }
  pick(night) else panic("the night is over")
}

fn stars_for(orchard: Orchard, holds: fn(Night) -> Bool) -> Int {
  stars(orchard.goals, play(orchard, holds).peaches)
}

test "a grower who waits for the frost earns three stars" {
  orchard = orchards[each(0..5)]
  tenths = if orchard.name == "Thin Blanket" { -14 } else { -8 }
  expect stars_for(orchard, night => wants_to_hold(night, tenths * degree / 10)) == 3
}

test "the same grower earns none if they hold for trees that are still well above freezing" {
  expect stars_for(orchards[each(0..5)], night => wants_to_hold(night, 4 * degree)) == 0
}

test "leaving the fan to turn earns none" {
  expect stars_for(orchards[each(0..5)], _ => false) == 0
}

test "holding it one way all night earns none" {
  heading = each(0, 90, 129, 180, 270)
  expect stars_for(orchards[each(0..5)], night => night.fan.heading == heading) == 0
}

// This is how the game is balanced today, and README.md says so. A quarter of a second is 5 ticks.
test "tapping from dusk, a quarter of a second down and half a second up, earns two stars" {
  place = each(0..5)
  peaches = play(orchards[place], night => night.tick() % 15 < 5).peaches
  expect peaches == [2003, 1771, 1592, 1766, 1434][place]
  expect stars(orchards[place].goals, peaches) == 2
}

test "the same tapping from 25 seconds in earns three stars, except at Dry Creek" {
  earned = orchards.map(
    orchard => stars_for(orchard, night => night.tick() >= 500 and night.tick() % 15 < 5)
  )
  expect earned == [3, 3, 2, 3, 3]
}

// This grower holds when the fan points the way that the advice names, until it says to let go.
fn does_as_advised(night: Night) -> Bool {
  match advise(night) {
    :frost(direction) => night.fan.heading == 45 * Int(direction)
    :warming => true
    else => false
  }
}

test "doing just as the advice says earns two stars at most" {
  expect orchards.map(orchard => stars_for(orchard, night => does_as_advised(night)))
    == [1, 2, 0, 2, 1]
}

test "there's no harvest before sunrise" { expect pick(Night(orchards[0])) is none }

test "the coldest tree is at the bottom of the hollow" {
  harvest = play(orchards[0], _ => false)
  lowest = grid.plots.min_by(plot => orchards[0].millimeters_at(plot.cell))
  expect grid.plots[harvest.coldest_tree()] == lowest
}

test "a goal is met by exactly that many peaches" {
  expect [0, 9, 10, 29, 30, 99].map(peaches => stars([10, 20, 30], peaches)) == [0, 0, 1, 2, 3, 3]
}
