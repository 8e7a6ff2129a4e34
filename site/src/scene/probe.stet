// Reads the air between the grid's cells.
import ../rules/air { Column }
import ../rules/grid { Cell, radius, side }
import ../rules/units { celsius }
import ./camera { Point }
import ./color { blend }

// A spot's nearest cell to the northwest, and how far past that it is.
pub type Probe { corner: Int, east: F64, south: F64 }

pub fn Probe.new(spot: Point) -> Probe {
  cell = Cell {
    x: spot.x.floor().to_int_clamped(-radius, radius - 1),
    y: spot.y.floor().to_int_clamped(-radius, radius - 1),
  }

  (east, south) = (spot.x - F64(cell.x), spot.y - F64(cell.y))
  Probe { corner: cell.index(), east: east.clamp(0.0, 1.0), south: south.clamp(0.0, 1.0) }
}

// `field` has a number for each of the grid's cells.
pub fn Probe.read(self, field: [F64]) -> F64 {
  north = blend(field[@corner], field[@corner + 1], @east)
  south = blend(field[@corner + side], field[@corner + side + 1], @east)
  blend(north, south, @south)
}

// The temperatures of the two layers, in degrees.
pub data Fields { low: List<F64>, high: List<F64> }

pub fn Fields.of(columns: [Column]) -> Fields {
  Fields { low: columns.map(it => celsius(it.low)), high: columns.map(it => celsius(it.high)) }
}

// How much warmer the layer overhead is than the air among the trees.
pub fn Fields.warmth_at(self, spot: Point) -> F64 {
  probe = Probe(spot)
  probe.read(@high) - probe.read(@low)
}
