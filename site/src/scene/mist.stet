// The cold air among the trees. It's a blue mist that thickens as it cools, and it turns to white
// frost at the temperature that kills blossoms.
import browser
import ../rules/orchard { Orchard }
import ./brush { Pen }
import ./camera { Camera, Point }
import ./color { Color, along, hex, scatter }
import ./kept { Raster }
import ./land
import ./probe { Probe }

const columns = 240
const rows = 160

// The stops are in degrees above the frost point.
const by_margin = [
  (-2.0, hex(0xffffff, alpha: 0.92)),
  (-0.8, hex(0xcfe6ff, alpha: 0.76)),
  (-0.04, hex(0xaed4ff, alpha: 0.62)),
  (0.04, hex(0x6fa0f0, alpha: 0.38)),
  (0.6, hex(0x5f8ce6, alpha: 0.22)),
  (2.6, hex(0x6f96e8, alpha: 0.13)),
  (3.3, hex(0x6f96e8, alpha: 0.0)),
  (3.7, hex(0xffa04d, alpha: 0.0)),
  (5.5, hex(0xffa04d, alpha: 0.3)),
]

// The scale is worked out ahead, at every fiftieth of a degree from its first stop.
const shades: List<Color> = List.filled_by(400, i => along(by_margin, F64(i) / 50.0 - 2.0))

pub type Mist { probes: List<Probe>, grain: List<F64>, picture: Raster }

pub fn Mist.new(orchard: Orchard) -> Mist {
  probes = land.survey(orchard, columns, rows).map(patch => Probe(Point { x: patch.x, y: patch.y }))
  grain = List.filled_by(probes.size, i => 0.95 + 0.1 * scatter(i, 11))
  Mist { probes, grain, picture: Raster(columns, rows) }
}

pub fn Mist.update(edit self, temperatures: [F64], frost_point: F64) {
  first_stop = frost_point - 2.0
  @picture.paint(pixel => {
    shade =
      ((@probes[pixel].read(temperatures) - first_stop) * 50.0).to_int_clamped(0, shades.size - 1)
    shades[shade].faded(@grain[pixel])
  })
}

pub fn Mist.draw(self, pen: Pen, camera: Camera, opacity: F64) {
  pen.global_alpha = opacity
  land.lay(pen, camera, @picture)
  pen.global_alpha = 1
}
