// The fan on its tower.
import browser
import math { pi, tau }
import ../rules/fan { Fan }
import ./brush { Pen }
import ./camera { Camera, Point, spot_at }
import ./color { Color, blend, hex }

// `heading` is in degrees, `spin` is the blades' angle in radians, and `power` runs from 0 while
// the fan idles round to 1 at full blast.
pub data Rotor { heading: F64 = 0.0, spin: F64 = 0.0, power: F64 = 0.0 }

const blade_length = 1.55

// How many degrees clockwise the bearing is from the heading, from −180 to 180.
pub fn Rotor.turn_to(self, bearing: F64) -> F64 {
  (bearing - @heading + 180.0).floor_mod(360.0) - 180.0
}

// The rules move the fan in ticks, and this smooths that out over the frames between them.
pub fn Rotor.follow(edit self, fan: Fan, seconds: F64) {
  @heading += @turn_to(F64(fan.heading)) * (1.0 - (-22.0 * seconds).exp())
  @power = blend(@power, if fan.is_held { 1.0 } else { 0.0 }, 1.0 - (-10.0 * seconds).exp())
}

pub fn draw(pen: Pen, camera: Camera, foot: Point, rotor: Rotor, daylight: F64) {
  steel = hex(0xaab4dc).toward(hex(0xf7f4ec), daylight)
  faces_us = spot_at(rotor.heading, 1.0).y > 0.0
  if not faces_us { draw_blades(pen, camera, rotor, steel) }
  draw_mast(pen, camera, foot, steel)
  draw_engine(pen, foot, camera.scale, rotor.power, daylight)

  pen.begin_path()
  brush.trace_through(pen, [along_shaft(camera, rotor, -0.45), along_shaft(camera, rotor, 0.55)])
  brush.stroke(pen, hex(0xc9503c), 0.34 * camera.scale)
  if faces_us { draw_blades(pen, camera, rotor, steel) }
}

fn along_shaft(camera: Camera, rotor: Rotor, cells: F64) -> Point {
  camera.overhead(spot_at(rotor.heading, cells))
}

fn draw_mast(pen: Pen, camera: Camera, foot: Point, steel: Color) {
  (base, top) = (0.17 * camera.scale, 0.075 * camera.scale)
  for (side, color) in [(-1.0, steel), (1.0, steel.toward(hex(0x232a4d), 0.45))] {
    brush.fill_shape(
      pen,
      [
        Point { x: foot.x - side * 0.5, y: foot.y },
        Point { x: foot.x + side * base, y: foot.y },
        Point { x: foot.x + side * top, y: camera.hub.y },
        Point { x: foot.x - side * 0.5, y: camera.hub.y },
      ],
      color,
    )
  }
}

// The engine's lamp burns brighter as it works harder.
fn draw_engine(pen: Pen, foot: Point, scale: F64, power: F64, daylight: F64) {
  pen.begin_path()
  pen.round_rect(
    foot.x - 0.45 * scale,
    foot.y - 0.42 * scale,
    0.9 * scale,
    0.56 * scale,
    0.08 * scale,
  )
  brush.fill(pen, hex(0x7c3534).toward(hex(0xc9503c), daylight))
  lamp = Point { x: foot.x, y: foot.y - 0.16 * scale }
  brush.glow(pen, lamp, (1.0 + power) * scale, hex(0xffc477, alpha: 0.7 * (1.0 - daylight)))
  pen.begin_path()
  brush.dot(pen, lamp.x, lamp.y, 0.09 * scale)
  brush.fill(pen, hex(0xfff0c8))
}

// The blades turn in an upright disc across the shaft, and leave a blur behind them.
fn draw_blades(pen: Pen, camera: Camera, rotor: Rotor, steel: Color) {
  disc = List.filled_by(32, i => on_disc(camera, rotor, tau * F64(i) / 32.0, blade_length))
  brush.fill_shape(pen, disc, steel.faded(0.07 + 0.14 * rotor.power))
  nose = along_shaft(camera, rotor, 0.6)
  for blade in [rotor.spin, rotor.spin + pi] {
    blur = List.filled_by(6, i => on_disc(camera, rotor, blade - 0.14 * F64(i), blade_length))
    brush.fill_shape(pen, blur + [nose], steel.faded(0.2))
    outline = [(-0.2, 0.55), (-0.06, 1.5), (0.0, blade_length), (0.06, 1.5), (0.2, 0.55)].map(
      ((turn, reach)) => on_disc(camera, rotor, blade + turn, reach)
    )
    brush.fill_shape(pen, outline + [nose], steel)
    brush.stroke(pen, steel, 0.05 * camera.scale)
  }

  pen.begin_path()
  brush.dot(pen, nose.x, nose.y, 0.13 * camera.scale)
  brush.fill(pen, steel)
}

fn on_disc(camera: Camera, rotor: Rotor, angle: F64, reach: F64) -> Point {
  (ahead, aside) = (spot_at(rotor.heading, 0.6), spot_at(rotor.heading + 90.0, 1.0))

  // The disc is never drawn quite edge on, where it would vanish.
  (width, out) = (max(aside.x.abs(), 0.25).copysign(aside.x), reach * angle.cos())
  level = camera.overhead(Point { x: ahead.x + out * width, y: ahead.y + out * aside.y })
  Point { x: level.x, y: level.y - reach * angle.sin() * camera.scale }
}
