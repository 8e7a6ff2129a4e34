// The five orchards: each one's land, weather and goals.
import ./grid { Cell }
import ./units { degree }
import ./weather { Weather }

// A smooth dip in the land. Its place and its radii are in cells, and its depth is in meters. One
// with a negative depth is a knoll.
pub data Dip { x: F64, y: F64, radius_x: F64, radius_y: F64, depth: F64 }

pub table Mode | title: Str {
  one_night    | "One night"
  whole_spring | "Whole spring"
}

pub data Orchard {
  key name: Text,
  story: Text,
  // How many meters the ground falls in each cell, going east and going south.
  fall: (F64, F64),
  dips: List<Dip>,
  // The weather of its single night.
  weather: Weather,
  // How many peaches earn one, two and three stars, from that night and from a whole spring.
  goals: List<Int>,
  spring_goals: List<Int>,
}

pub fn Orchard.goals_for(self, mode: Mode) -> List<Int> {
  if mode == :one_night { @goals } else { @spring_goals }
}

// In meters, at a place that's given in cells from the fan.
pub fn Orchard.height(self, x: F64, y: F64) -> F64 {
  var height = -@fall.0 * x - @fall.1 * y
  for dip in @dips {
    (across, along) = ((x - dip.x) / dip.radius_x, (y - dip.y) / dip.radius_y)
    height -= dip.depth * (-across * across - along * along).exp()
  }

  height
}

pub fn Orchard.millimeters_at(self, cell: Cell) -> Int {
  (@height(F64(cell.x), F64(cell.y)) * 1000.0).round().to_int_clamped()
}

fn dip(x: F64, y: F64, radii: (F64, F64), depth: F64) -> Dip {
  Dip { x, y, radius_x: radii.0, radius_y: radii.1, depth }
}

// Open peach blossoms begin to die below −2 °C.
fn in_bloom(warm_layer: F64, forecast: List<F64>) -> Weather {
  Weather { frost_point: -2 * degree, warm_layer, forecast }
}

pub const orchards: List<Orchard> = [
  Orchard {
    name: "Home Hollow",
    story: "One deep hollow, and a night that gets slowly colder.",
    fall: (0.04, 0.05),
    dips: [dip(4.5, 4.0, (5.5, 4.8), 3.2), dip(-6.0, -5.0, (5.0, 5.0), -0.8)],
    weather: in_bloom(6.0, [0.0, -1.2, -1.5, -1.7, -1.9, -2.1, -2.3, -2.5, -2.5]),
    goals: [1900, 2025, 2250],
    spring_goals: [1750, 1950, 2125],
  },
  Orchard {
    name: "Twin Bowls",
    story: "Two hollows lie back to back. While you warm one, the other fills.",
    fall: (0.0, 0.06),
    dips: [
      dip(-6.5, 2.0, (3.8, 4.5), 3.0),
      dip(6.5, -1.0, (3.8, 4.5), 3.2),
      dip(0.0, -6.0, (3.5, 5.0), -0.8),
    ],
    weather: in_bloom(6.0, [0.0, -1.2, -1.5, -1.7, -1.9, -2.1, -2.3, -2.6, -2.6]),
    goals: [1600, 1850, 2050],
    spring_goals: [1450, 1700, 1925],
  },
  Orchard {
    name: "Dry Creek",
    story: "The sky clears twice tonight, and each time the cold runs down the old creek bed.",
    fall: (-0.07, 0.04),
    dips: [
      dip(6.0, 4.0, (5.0, 2.8), 2.2),
      dip(-1.0, 6.0, (5.0, 2.8), 1.8),
      dip(-7.0, 2.0, (3.2, 4.5), 2.0),
      dip(2.0, -5.0, (6.0, 4.0), -0.8),
    ],
    weather: in_bloom(6.0, [0.0, -1.6, -2.9, -0.8, -0.2, -0.7, -2.7, -3.0, -1.4]),
    goals: [1300, 1650, 1975],
    spring_goals: [1500, 1725, 1950],
  },
  Orchard {
    name: "Thin Blanket",
    story: "There's very little warmth overhead, and the worst comes last. Be patient.",
    fall: (0.05, 0.04),
    dips: [
      dip(-4.0, 6.0, (4.5, 3.8), 3.0),
      dip(6.0, -3.0, (4.0, 4.0), 2.6),
      dip(-5.0, -4.0, (4.0, 4.0), -0.8),
    ],
    weather: in_bloom(3.5, [0.0, -1.2, -1.4, -1.4, -1.4, -1.6, -1.8, -2.1, -2.8]),
    goals: [2000, 2150, 2250],
    spring_goals: [1550, 1775, 1975],
  },
  Orchard {
    name: "Black Frost",
    story: "Three hollows on the coldest night of spring. You can't save them all.",
    fall: (-0.03, 0.07),
    dips: [
      dip(-6.5, -3.0, (3.6, 3.8), 2.8),
      dip(7.0, -1.0, (3.6, 4.0), 3.0),
      dip(-1.0, 7.0, (4.5, 3.4), 2.6),
      dip(1.0, -6.0, (4.0, 4.0), -0.8),
    ],
    weather: in_bloom(7.0, [0.0, -1.5, -1.8, -1.9, -2.0, -2.1, -2.3, -2.6, -3.3]),
    goals: [1350, 1650, 1875],
    spring_goals: [1350, 1575, 1825],
  },
]
