// What the cold does to one peach tree.
import ./units { degree, ticks_per_minute }

pub const blossoms_per_tree = 40

// One blossom dies for every three minutes spent one degree below the frost point, or for every
// minute spent three degrees below it, and so on.
const fatal_dose = 3 * ticks_per_minute * degree

// `readings` has the temperature among the branches at each tick so far, beginning at dusk.
// `dose` adds up how far below the frost point they were, on top of what was `carried` over from
// the spring's earlier nights.
pub type Tree {
  pub readonly frost_point: Int,
  pub readonly readings: List<Int>,
  pub readonly carried: Int,
  pub readonly dose: Int,
  pub readonly coldest_tick: Int,
}
  claim @dose == @carried + frost_in(@readings, @frost_point)
  claim 0 <= @carried <= @dose
  // The coldest moment is the first tick that had the lowest reading.
  claim 0 <= @coldest_tick < @readings.size
  claim every reading in @readings { @readings[@coldest_tick] <= reading }
  claim every tick in 0..@coldest_tick { @readings[@coldest_tick] < @readings[tick] }
  // Its past is never rewritten, and lost blossoms never return, whatever is done to it.
  claim every method {
    @frost_point == old @frost_point and @carried == old @carried
  }
  claim every method {
    @readings.starts_with(old @readings) and @blossoms() <= old @blossoms()
  }

spec fn frost_in(readings: [Int], frost_point: Int) -> Int {
  readings.sum(reading => if reading < frost_point { frost_point - reading } else { 0 })
}

fn bite(temperature: Int, frost_point: Int) -> Int {
  claim if temperature < frost_point { temperature + result == frost_point } else { result == 0 }

  max(frost_point - temperature, 0)
}

pub fn Tree.new(temperature: Int, frost_point: Int, carried: Int = 0) -> Tree {
  require carried >= 0
  claim result.readings == [temperature]
  claim result.frost_point == frost_point and result.carried == carried

  Tree {
    frost_point,
    readings: [temperature],
    carried,
    dose: carried + bite(temperature, frost_point),
    coldest_tick: 0,
  }
}

pub fn Tree.temperature(self) -> Int { @readings[@readings.size - 1] }

pub fn Tree.coldest(self) -> Int { @readings[@coldest_tick] }

// How far it is above the frost point.
pub fn Tree.margin(self) -> Int { @temperature() - @frost_point }

pub fn Tree.is_freezing(self) -> Bool { @temperature() < @frost_point }

pub fn Tree.blossoms(self) -> Int {
  claim 0 <= result <= blossoms_per_tree
  claim result
    == max(blossoms_per_tree - (@carried + frost_in(@readings, @frost_point)) / fatal_dose, 0)

  blossoms_after(@dose)
}

pub fn Tree.blossoms_at_dusk(self) -> Int { blossoms_after(@carried) }

pub fn Tree.blossoms_lost(self) -> Int { @blossoms_at_dusk() - @blossoms() }

pub fn blossoms_after(dose: Int) -> Int { max(blossoms_per_tree - dose / fatal_dose, 0) }

// The tree spends one tick in air of this temperature.
pub fn Tree.endure(edit self, temperature: Int) {
  claim @readings == old @readings + [temperature]

  // Lost blossoms never return, and only frost takes them.
  claim @blossoms() <= old @blossoms()
  claim if temperature >= @frost_point { @blossoms() == old @blossoms() }

  if temperature < @coldest() { @coldest_tick = @readings.size }
  @readings.push(temperature)
  @dose += bite(temperature, @frost_point)
}

// A tree that began the night no better off than another, was never warmer, and was out for at
// least as long, never has more blossoms left, or less harm to carry on.
pub proof fn colder_or_longer_is_never_better(harsh: Tree, mild: Tree) {
  require harsh.frost_point == mild.frost_point and harsh.carried >= mild.carried
  require mild.readings.size <= harsh.readings.size
  require every tick in 0..mild.readings.size { harsh.readings[tick] <= mild.readings[tick] }
  claim harsh.dose >= mild.dose
  claim harsh.blossoms() <= mild.blossoms()

  colder_or_longer_bites_more(harsh.readings, mild.readings, mild.frost_point)
}

proof fn colder_or_longer_bites_more(harsh: [Int], mild: [Int], frost_point: Int) {
  require mild.size <= harsh.size and every tick in 0..mild.size { harsh[tick] <= mild[tick] }
  claim frost_in(harsh, frost_point) >= frost_in(mild, frost_point)

  if mild.size > 0 {
    colder_or_longer_bites_more(harsh[1..], mild[1..], frost_point)
  }
}
