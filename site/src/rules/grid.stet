// The square of cells that the air is worked out on, and where the trees stand in it. The fan is in
// the middle, x runs east and y runs south.
import ./air { Link }

// How many cells there are from the fan to the edge.
pub const radius = 12
pub const side = 2 * radius + 1

pub data Cell { x: Int, y: Int }

pub const cells: List<Cell> =
  List.filled_by(side * side, i => Cell { x: i % side - radius, y: i / side - radius })

pub fn Cell.index(self) -> Int { (@y + radius) * side + @x + radius }

pub fn Cell.distance(self) -> F64 { F64(@x).hypot(F64(@y)) }

// The compass bearing from the fan, in degrees clockwise from north.
pub fn Cell.bearing(self) -> Int {
  F64(@x).atan2(F64(-@y)).to_degrees().round().to_int_clamped().floor_mod(360)
}

// Each cell is linked once to each of its eight neighbors.
pub const links: List<Link> = link_neighbors()

fn link_neighbors() -> List<Link> {
  var found = List<Link>()
  for cell in cells {
    for (dx, dy) in [(1, 0), (-1, 1), (0, 1), (1, 1)] {
      other = Cell { x: cell.x + dx, y: cell.y + dy }
      if other.x.abs() <= radius and other.y <= radius {
        found.push(Link { a: cell.index(), b: other.index() })
      }
    }
  }

  found
}

// A tree is named for its row and its place in it, so B3 is the third from the west in the second
// row from the north.
pub data Plot { name: Text, cell: Cell }

pub const plots: List<Plot> = plant_rows()

fn plant_rows() -> List<Plot> {
  var planted = List<Plot>()
  for row, letter in ["A", "B", "C", "D", "E", "F", "G"] {
    in_row = cells.filter(cell => cell.y == 3 * row - 9 and has_room_for_tree(cell))
    for i, cell in in_row { planted.push(Plot { name: "{letter}{i + 1}", cell }) }
  }

  planted
}

// The trees are staggered, inside a circle that the fan can reach.
fn has_room_for_tree(cell: Cell) -> Bool {
  (cell.x + cell.y) % 2 == 0 and 1.0 < cell.distance() < 10.5
}
