// What the cold does to one peach tree.
import ./units { degree, ticks_per_minute }

pub const blossoms_per_tree = 40

// One blossom dies for every three minutes spent one degree below the frost point, or for every
// minute spent three degrees below it, and so on.
const fatal_dose = 3 * ticks_per_minute * degree

// `readings` has the temperature among the branches at each tick so far, beginning at dusk.
// `dose` adds up how far below the frost point they were.
pub type Tree {
  pub readonly frost_point: Int,
  pub readonly readings: List<Int>,
  dose: Int,
  pub readonly coldest_tick: Int,
}
  claim @dose == @readings.sum(reading => bite(reading, @frost_point)) and @dose >= 0
  // The coldest moment is the first tick that had the lowest reading.
  claim 0 <= @coldest_tick < @readings.size
  claim every reading in @readings { @readings[@coldest_tick] <= reading }
  claim every tick in 0..@coldest_tick { @readings[@coldest_tick] < @readings[tick] }
  // Its past is never rewritten, and lost blossoms never return, whatever is done to it.
  claim every method { @frost_point == old @frost_point }
  claim every method {
    @readings.starts_with(old @readings) and @blossoms() <= old @blossoms()
  }

fn bite(temperature: Int, frost_point: Int) -> Int {
  claim if temperature < frost_point { temperature + result == frost_point } else { result == 0 }

  max(frost_point - temperature, 0)
}

pub fn Tree.new(temperature: Int, frost_point: Int) -> Tree {
  claim result.readings == [temperature] and result.frost_point == frost_point

  Tree {
    frost_point,
    readings: [temperature],
    dose: bite(temperature, frost_point),
    coldest_tick: 0,
  }
}

pub fn Tree.temperature(self) -> Int { @readings[@readings.size - 1] }

pub fn Tree.coldest(self) -> Int { @readings[@coldest_tick] }

// How far it is above the frost point.
pub fn Tree.margin(self) -> Int { @temperature() - @frost_point }

pub fn Tree.is_freezing(self) -> Bool { @temperature() < @frost_point }

pub fn Tree.blossoms(self) -> Int {
  claim 0 <= result <= blossoms_per_tree
  claim result == max(
    blossoms_per_tree - @readings.sum(reading => bite(reading, @frost_point)) / fatal_dose,
    0,
  )

  max(blossoms_per_tree - @dose / fatal_dose, 0)
}

// The tree spends one tick in air of this temperature.
pub fn Tree.endure(edit self, temperature: Int) {
  claim @readings == old @readings + [temperature]

  // Lost blossoms never return, and only frost takes them.
  claim @blossoms() <= old @blossoms()
  claim if temperature >= @frost_point { @blossoms() == old @blossoms() }

  if temperature < @coldest() { @coldest_tick = @readings.size }
  @readings.push(temperature)
  @dose += bite(temperature, @frost_point)
}

// A tree that was never warmer than another, and was out for at least as long, never has more
// blossoms left.
pub proof fn colder_or_longer_is_never_better(harsh: Tree, mild: Tree) {
  require harsh.frost_point == mild.frost_point
  require mild.readings.size <= harsh.readings.size
  require every tick in 0..mild.readings.size { harsh.readings[tick] <= mild.readings[tick] }
  claim harsh.blossoms() <= mild.blossoms()
}
