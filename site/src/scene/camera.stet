// Where things in the orchard fall on the canvas. The view is from the south, looking down.
import ../rules/orchard { Orchard }

// The land is drawn as a round plot of this radius, in cells.
pub const rim = 11.9

// A meter of height moves a point as far up the picture as this many cells of distance do.
pub const relief = 0.7

pub data Point { x: F64, y: F64 }

// `scale` is the width of a cell in pixels, and `tilt` is how much the ground is foreshortened.
// `center` is where the fan would stand on level ground, and `hub` is the top of its tower.
// `density` is how many of the screen's pixels there are across each of those pixels.
pub data Camera {
  width: F64,
  height: F64,
  scale: F64,
  tilt: F64,
  center: Point,
  hub: Point,
  density: F64,
}

// A tall window looks down more steeply, so that the orchard fills it.
pub fn Camera.new(width: F64, height: F64, density: F64 = 1.0) -> Camera {
  scale = min(width / 25.5, height / 19.5)
  tilt = (height / scale / 42.0).clamp(0.46, 0.72)
  (below, tower) = ((rim * tilt + 2.4) * scale, (rim * tilt + 3.4) * scale)
  spare = height - below - tower - 2.0 * scale
  center = Point { x: width / 2.0, y: height - below - max(spare, 0.0) * 0.35 }
  Camera {
    width,
    height,
    scale,
    tilt,
    center,
    hub: Point { x: center.x, y: center.y - tower },
    density,
  }
}

pub fn Camera.place(self, x: F64, y: F64, meters: F64) -> Point {
  Point { x: @center.x + x * @scale, y: @center.y + (y - meters * relief) * @tilt * @scale }
}

pub fn Camera.on_ground(self, orchard: Orchard, spot: Point) -> Point {
  @place(spot.x, spot.y, orchard.height(spot.x, spot.y))
}

// The warm layer is nearer to eye level than the ground, so it looks flatter.
pub fn Camera.overhead(self, spot: Point) -> Point {
  Point { x: @hub.x + spot.x * @scale, y: @hub.y + spot.y * @tilt * 0.28 * @scale }
}

// The spot that's this many cells from the fan, on a bearing in degrees.
pub fn spot_at(bearing: F64, distance: F64) -> Point {
  Point { x: bearing.to_radians().sin() * distance, y: -bearing.to_radians().cos() * distance }
}
