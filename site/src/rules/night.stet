// One night in an orchard, from dusk to sunrise. `Night.advance` is the only way to change it.
import ./air { Column }
import ./fan { Bearing, Fan }
import ./grid
import ./orchard { Orchard }
import ./tree { Tree }
import ./units { degree, from_celsius, night_ticks }
import ./weather { Growth, Weather }

// The air among the trees starts this much warmer than the first hour's forecast.
const dusk_mildness = 3 * degree / 2

// Cold has been draining for this long when the night opens.
const settling_ticks = 90

const cell_bearings: List<Bearing> = grid.cells.map(cell => cell.bearing())

// `growth` says which night of a spring this is, and is none for a single night. `columns` goes
// with `grid.cells` and `trees` with `grid.plots`. `holds` says, for each tick so far, whether the
// fan was held.
pub type Night {
  pub readonly orchard: Orchard,
  pub readonly growth: Growth?,
  pub readonly weather: Weather,
  pub readonly columns: List<Column>,
  pub readonly trees: List<Tree>,
  pub readonly fan: Fan = Fan {},
  pub readonly holds: List<Bool> = [],
}
  claim @columns.size == grid.cells.size and @trees.size == grid.plots.size
  claim @holds.size <= night_ticks
  // Each tree has a reading from dusk and one from each tick, and its latest is of its own cell.
  claim every i, tree in @trees {
    tree.readings.size == @holds.size + 1
      and tree.temperature() == @columns[grid.plots[i].cell.index()].low
  }
  claim every tree in @trees { tree.frost_point == @weather.frost_point }
  // No air is ever warmer than the warmest that there was at dusk.
  claim air.is_at_most(@columns, max(low_at_dusk(@weather), from_celsius(@weather.warm_layer)))
  // Whatever is done to a night, its warm layer is never refilled, and lost blossoms never return.
  claim every method {
    air.heat_overhead(@columns) <= air.heat_overhead(old @columns)
  }
  claim every method {
    every i, before in old @trees { @trees[i].blossoms() <= before.blossoms() }
  }

const unharmed: List<Int> = List.filled(grid.plots.size, 0)

// `doses` has the harm that each tree brings from the spring's earlier nights.
pub fn Night.new(orchard: Orchard, growth: Growth? = none, doses: [Int] = unharmed) -> Night {
  require doses.size == grid.plots.size and every dose in doses { dose >= 0 }
  claim result.growth == growth and every i, tree in result.trees { tree.carried == doses[i] }
  claim identical(result.orchard, orchard) and result.holds.is_empty() and result.fan == Fan {}
  claim identical(result.weather, growth?.weather() else orchard.weather)
  claim every i, column in result.columns {
    column.ground == orchard.millimeters_at(grid.cells[i])
      and column.high == from_celsius(result.weather.warm_layer)
  }

  weather = growth?.weather() else orchard.weather
  (low, high) = (low_at_dusk(weather), from_celsius(weather.warm_layer))
  var columns = grid.cells.map(cell => Column { ground: orchard.millimeters_at(cell), low, high })
  for _ in 0..settling_ticks { air.drain(edit columns, grid.links) }
  trees = List.filled_by(
    grid.plots.size,
    i => Tree(columns[grid.plots[i].cell.index()].low, weather.frost_point, carried: doses[i]),
  )
  Night { orchard, growth, weather, columns, trees }
}

fn low_at_dusk(weather: Weather) -> Int { weather.forecast_at(0) + dusk_mildness }

pub fn Night.tick(self) -> Int { @holds.size }

pub fn Night.is_over(self) -> Bool {
  claim result == (@holds.size == night_ticks)

  @tick() >= night_ticks
}

// Whether it ends in a harvest.
pub fn Night.is_last(self) -> Bool { @growth is none or @growth == Growth.petal_fall }

pub fn Night.blossoms(self) -> Int { @trees.sum(tree => tree.blossoms()) }

pub fn Night.blossoms_lost(self) -> Int { @trees.sum(tree => tree.blossoms_lost()) }

pub fn Night.freezing_count(self) -> Int {
  @trees.count(tree => tree.is_freezing() and tree.blossoms() > 0)
}

// The mean temperature of the warm layer.
pub fn Night.warm_layer(self) -> Int { @columns.sum(column => column.high) / @columns.size }

pub fn Night.advance(edit self, is_held: Bool) {
  // However the fan is used, the air never gains heat, and no tree gains a blossom.
  claim air.heat(@columns) <= air.heat(old @columns)
  claim every i, before in old @columns { @columns[i].ground == before.ground }
  claim @trees.size == old @trees.size
  claim every i, before in old @trees { @trees[i].blossoms() <= before.blossoms() }
  claim if old @is_over() { identical(self, old self) } else { @fan == old @fan.next(is_held) }

  // Exactly one tick passes, in which each tree takes one reading, from its own cell.
  claim identical(@orchard, old @orchard) and identical(@weather, old @weather)
  claim @growth == old @growth
  claim every i, before in old @trees { @trees[i].carried == before.carried }
  claim if not old @is_over() {
    @holds == old @holds + [is_held] and every i, before in old @trees {
      @trees[i].readings == before.readings + [@columns[grid.plots[i].cell.index()].low]
    }
  }

  // Outside the draft, a cell ends up just as it would with no fan. Inside, its two layers are then
  // stirred as hard as the fan blows there.
  claim if not old @is_over() {
    every i, still in in_still_air(old self) {
      share = @fan.draft(cell_bearings[i])
      if share == 0 { @columns[i] == still } else { air.is_stirred(still, @columns[i], share) }
    }
  }

  if @is_over() { return }
  @fan = @fan.next(is_held)
  air.cool(edit @columns, @weather.forecast_at(@tick()))
  air.drain(edit @columns, grid.links)
  air.spread(edit @columns, grid.links)
  blow(edit @columns, @fan)
  expose(edit @trees, grid.plots.map(plot => @columns[plot.cell.index()].low))
  @holds.push(is_held)
}

// What one tick would do to the air if there were no fan. This is for claims and tests, so keep
// it apart from the code that they judge.
fn in_still_air(night: Night) -> List<Column> {
  var columns = copy night.columns
  air.cool(edit columns, night.weather.forecast_at(night.tick()))
  air.drain(edit columns, grid.links)
  air.spread(edit columns, grid.links)
  columns
}

fn blow(edit columns: [Column], fan: Fan) {
  // The fan moves warmth straight down, and only where it's pointing.
  claim air.heat(columns) == air.heat(old columns)
  claim every ceiling: Int {
    if air.is_at_most(old columns, ceiling) { air.is_at_most(columns, ceiling) }
  }

  claim every i, before in old columns {
    air.is_stirred(before, columns[i], fan.draft(cell_bearings[i]))
  }

  claim every i, before in old columns { columns[i].low >= before.low }
  claim every i, before in old columns {
    columns[i].low + columns[i].high == before.low + before.high
      and (fan.draft(cell_bearings[i]) > 0 or columns[i] == before)
  }

  for i in 0..columns.size { columns[i].mix(fan.draft(cell_bearings[i])) }
}

// Each tree spends one tick at its own temperature.
fn expose(edit trees: [Tree], temperatures: [Int]) {
  require temperatures.size == trees.size
  claim every i, before in old trees {
    trees[i].readings == before.readings + [temperatures[i]]
      and trees[i].frost_point == before.frost_point
      and trees[i].carried == before.carried
      and trees[i].blossoms() <= before.blossoms()
  }

  for i, temperature in temperatures { trees[i].endure(temperature) }
}
