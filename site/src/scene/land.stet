// The round plot of land: its grass, its contour lines, its bank of soil and its fence.
import browser
import ../rules/orchard { Orchard }
import ./brush { Pen }
import ./camera { Camera, Point, relief, rim, spot_at }
import ./color { Color, along, ease, hex, scatter }
import ./kept { Raster }

// A picture of the ground covers this many cells to each side, and this many above and below.
const half_width = 12.0
const half_height = 14.5

const grass_columns = 720
const grass_rows = 480

// The ground that one pixel shows.
pub data Patch { x: F64, y: F64, meters: F64 }

// Finds the ground that's seen in each pixel of a picture. A patch's place depends on its own
// height, so each pixel starts from the height of the one above it, which is very nearly right.
pub fn survey(orchard: Orchard, columns: Int, rows: Int) -> List<Patch> {
  var patches = List<Patch>()
  for row in 0..rows {
    level_y = ((F64(row) + 0.5) / F64(rows) * 2.0 - 1.0) * half_height
    for column in 0..columns {
      x = ((F64(column) + 0.5) / F64(columns) * 2.0 - 1.0) * half_width
      y = level_y + if row == 0 { 0.0 } else { relief * patches[patches.size - columns].meters }
      patches.push(Patch { x, y, meters: orchard.height(x, y) })
    }
  }

  patches
}

const grass_by_height = [(-3.5, hex(0x3c7350)), (-1.0, hex(0x6b9c52)), (1.5, hex(0xa9c06b))]

pub fn paint_grass(orchard: Orchard) -> Raster {
  patches = survey(orchard, grass_columns, grass_rows)
  var grass = Raster(grass_columns, grass_rows)
  grass.paint(pixel => {
    (west, north) = (patches[max(pixel - 1, 0)], patches[max(pixel - grass_columns, 0)])
    grass_color(patches[pixel], west, north, scatter(pixel / 2, 7))
  })

  grass
}

fn grass_color(patch: Patch, west: Patch, north: Patch, grain: F64) -> Color {
  (rise_east, rise_south) = (patch.meters - west.meters, patch.meters - north.meters)
  light = 9.0 * rise_east - 5.0 * rise_south + 0.09 * (grain - 0.5)

  // The soil shows along each row of trees.
  soil = 1.0 - ease(((patch.y + 1.5).floor_mod(3.0) - 1.5).abs(), 0.2, 0.6)

  along(grass_by_height, patch.meters)
    .toward(hex(0x6e5c3c), 0.3 * soil * (1.0 - ease(patch.x.hypot(patch.y), 10.4, 11.2)))
    .toward(hex(0xeaf5c8), 0.38 * contour(patch, west, north))
    .toward(if light > 0.0 { hex(0xfffbd0) } else { hex(0x0c2420) }, min(light.abs(), 0.5))
}

// How much of a pixel is covered by a contour line. There's one at every half meter.
pub fn contour(patch: Patch, west: Patch, north: Patch) -> F64 {
  rise = (patch.meters - west.meters).hypot(patch.meters - north.meters)
  to_line = ((patch.meters + 0.25).floor_mod(0.5) - 0.25).abs()
  1.0 - ease(to_line / (rise + 0.0001), 0.2, 1.1)
}

// Stretches a picture that was made from a survey over the land.
pub fn lay(pen: Pen, camera: Camera, picture: Raster) {
  (from, to) =
    (camera.place(-half_width, -half_height, 0.0), camera.place(half_width, half_height, 0.0))
  picture.draw(pen, from, to)
}

// The rim, clockwise between two bearings.
fn edge(camera: Camera, orchard: Orchard, from: Int, to: Int) -> List<Point> {
  List.filled_by(
    (to - from) / 3 + 1,
    i => camera.on_ground(orchard, spot_at(F64(from + 3 * i), rim)),
  )
}

pub fn clip_to_rim(pen: Pen, camera: Camera, orchard: Orchard) {
  pen.begin_path()
  brush.trace_through(pen, edge(camera, orchard, 0, 360))
  pen.clip()
}

// Covers what's been drawn inside the current clip with moonlight, which lifts as the day comes.
pub fn shade(pen: Pen, camera: Camera, daylight: F64) {
  tint = along([(0.0, hex(0x4a5cb0)), (0.45, hex(0xa8879e)), (1.0, hex(0xffffff))], daylight)
  pen.global_composite_operation = :multiply
  pen.fill_style = tint.css()
  pen.fill_rect(0, 0, camera.width, camera.height)
  pen.global_composite_operation = :source_over
}

// The bank shows the slope of the land in section.
pub fn draw_bank(pen: Pen, camera: Camera, orchard: Orchard, daylight: F64) {
  top = edge(camera, orchard, 90, 270)
  foot = List.filled_by(top.size, i => {
    spot = spot_at(F64(270 - 3 * i), rim)
    camera.place(spot.x, spot.y, -4.6)
  })

  brush.fill_shape(pen, top + foot, hex(0x1c1828).toward(hex(0x69482f), daylight))
  turf = top.reversed().map(point => Point { x: point.x, y: point.y + 0.2 * camera.scale })
  brush.fill_shape(pen, top + turf, hex(0x13222e).toward(hex(0x3e6136), daylight))
}

pub fn draw_fence(pen: Pen, camera: Camera, orchard: Orchard, from: Int, daylight: F64) {
  posts = List.filled_by(31, i => camera.on_ground(orchard, spot_at(F64(from + 6 * i), rim - 0.15)))
  pen.begin_path()
  for post in posts {
    pen.move_to(post.x, post.y)
    pen.line_to(post.x, post.y - 0.36 * camera.scale)
  }

  brush.trace_through(pen, posts.map(post => Point { x: post.x, y: post.y - 0.26 * camera.scale }))
  brush.stroke(pen, hex(0x535c86).toward(hex(0xeadfc8), daylight), 0.04 * camera.scale)
}
