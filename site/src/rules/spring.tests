import ../helpers { in_rhythm }
import ./advice { advise }
import ./fan { Fan }
import ./harvest { pick }
import ./orchard { orchards }

// Gives the three nights at their sunrises.
fn play(orchard: Orchard, holds: fn(Int) -> Bool) -> List<Night> {
  var spring = Spring(), played = List<Night>()
  for _ in 0..3 {
    var night = spring.dusk(orchard)
    while not night.is_over() { night.advance(holds(night.tick())) }
    spring.finish(night)
    played.push(night)
  }

  played
}

fn blossoms_of(played: [Night], name: Str) -> List<Int> {
  place = grid.plots.find_where(plot => plot.name == name) else panic("there's no such tree")
  played.map(night => night.trees[place].blossoms())
}

// Dropping the part-done harm at each sunrise would leave B5 with 35, and 1,540 in all.
test "Home Hollow's spring, never holding, has peaches only at its third sunrise" {
  played = play(orchards[0], _ => false)
  expect played.map(night => night.blossoms()) == [1870, 1796, 1520]
  expect played.map(night => night.blossoms_lost()) == [530, 74, 276]
  expect played.map(night => pick(night)) == [none, none, 1520]
  expect blossoms_of(played, "B5") == [40, 40, 34]
}

test "Twin Bowls' spring, in a rhythm, beats the fan by itself" {
  played = play(orchards[1], tick => in_rhythm(tick))
  expect played.map(night => night.blossoms()) == [2265, 2149, 1850]
  expect blossoms_of(played, "D2") == [38, 36, 30]
  expect play(orchards[1], _ => false)[2].blossoms() == 1850 - 629
}

test "trees freeze, and the advice warns, by each night's own frost point" {
  var spring = Spring()
  var night = spring.dusk(orchards[0])
  for _ in 0..18 * 20 { night.advance(false) }
  expect night.freezing_count() == 8 and night.trees.all(tree => tree.temperature() < -2 * degree)

  for finished in play(orchards[0], _ => false)[..2] { spring.finish(finished) }
  night = spring.dusk(orchards[0])
  for _ in 0..63 * 20 { night.advance(false) }
  expect night.freezing_count() == 40 and advise(night) is :frost(_)
  expect night.trees.all(tree => tree.blossoms() == 0 or tree.temperature() >= -2 * degree)
}

test "each dusk has fresh air, the fan at north, and the very harm that the sunrise left" {
  orchard = orchards[each(0..5)]
  var spring = Spring(), doses = List.filled(60, 0)
  for i, finished in play(orchard, tick => in_rhythm(tick)) {
    dusk = spring.dusk(orchard)
    expect dusk.trees.map(tree => tree.dose) == doses and dusk.blossoms() == spring.blossoms()
    expect dusk.fan == Fan { heading: 0 }
    expect dusk.columns.all(it => it.high == [4, 6, 5][i] * degree and it.low <= it.high)
    spring.finish(finished)
    doses = finished.trees.map(tree => tree.dose)
  }

  expect spring.growth() == :pink_bud and spring.blossoms() == 2400 and spring != Spring()
}

test "a replay gives the nights as they were played" {
  played = play(orchards[1], tick => in_rhythm(tick))
  var spring = Spring()
  for night in played[..2] { spring.finish(night) }
  expect spring.replay(orchards[1]) == played[..2]
}
