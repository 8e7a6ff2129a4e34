// The sky and the far hills, from night to morning.
import browser
import math { pi }
import ./brush { Pen }
import ./camera { Camera, Point }
import ./color { Color, along, blend, ease, hex, scatter }

// Each scale runs from night, through first light, to day.
fn by_daylight(night: Int, dawn: Int, day: Int, daylight: F64) -> Color {
  along([(0.0, hex(night)), (0.45, hex(dawn)), (1.0, hex(day))], daylight)
}

// `progress` is how much of the night has gone, from 0 to 1.
pub fn draw(pen: Pen, camera: Camera, progress: F64, daylight: F64) {
  horizon = camera.center.y - 8.0 * camera.tilt * camera.scale
  wash = pen.create_linear_gradient(0, 0, 0, horizon)
  wash.add_color_stop(0, by_daylight(0x060919, 0x2a2c5e, 0x6ba6db, daylight).css())
  wash.add_color_stop(0.55, by_daylight(0x111838, 0x8a5578, 0xb5d5e8, daylight).css())
  wash.add_color_stop(1, by_daylight(0x2b3866, 0xffa86b, 0xffe7bf, daylight).css())
  pen.fill_style = wash
  pen.fill_rect(0, 0, camera.width, camera.height)

  darkness = 1.0 - ease(daylight, 0.1, 0.55)
  draw_stars(pen, camera, horizon, darkness)
  draw_moon(pen, camera, horizon, progress, darkness)
  draw_sun(pen, camera, horizon, daylight)
  draw_hills(pen, camera, horizon, 0, by_daylight(0x1d2850, 0x7a5578, 0x9db8c0, daylight))
  draw_hills(pen, camera, horizon, 1, by_daylight(0x151e40, 0x524064, 0x7ba394, daylight))
  draw_hills(pen, camera, horizon, 2, by_daylight(0x0f1630, 0x33304e, 0x5b876b, daylight))
  draw_hills(pen, camera, horizon, 4, by_daylight(0x0b1024, 0x22233c, 0x456e54, daylight))
}

fn draw_stars(pen: Pen, camera: Camera, horizon: F64, darkness: F64) {
  pen.fill_style = "#e4ebff"
  for star in 0..130 {
    (across, down) = (scatter(star, 1), scatter(star, 2))
    size = 0.8 + 1.3 * scatter(star, 4).powi(3)
    pen.global_alpha = darkness * blend(0.5, 1.0, scatter(star, 3)) * (1.0 - 0.85 * down)
    pen.fill_rect(across * camera.width, down * horizon, size, size)
  }

  pen.global_alpha = 1
}

// The moon sinks in the west as the night goes by.
fn draw_moon(pen: Pen, camera: Camera, horizon: F64, progress: F64, darkness: F64) {
  radius = 0.55 * camera.scale
  x = camera.width * blend(0.11, 0.035, progress)
  y = blend(1.8 * radius, horizon - 1.5 * camera.scale, progress * progress)
  brush.glow(pen, Point { x, y }, 6.0 * radius, hex(0xb9c8ff, alpha: 0.22 * darkness))
  pen.begin_path()
  pen.ellipse(x, y, radius, radius, -0.4, 0.5 * pi, 1.5 * pi)
  pen.ellipse(x, y, 0.45 * radius, radius, -0.4, 1.5 * pi, 0.5 * pi, true)
  brush.fill(pen, hex(0xf3f1e2, alpha: darkness))
}

fn draw_sun(pen: Pen, camera: Camera, horizon: F64, daylight: F64) {
  if daylight <= 0.0 { return }
  at = Point { x: camera.width * 0.87, y: horizon - blend(-3.6, 5.2, daylight) * camera.scale }
  brush.glow(pen, at, 10.0 * camera.scale, hex(0xffd592, alpha: 0.85 * ease(daylight, 0.0, 0.5)))
  pen.begin_path()
  brush.dot(pen, at.x, at.y, 0.95 * camera.scale)
  brush.fill(pen, hex(0xfff7dc))
}

// A higher `range` is nearer.
fn draw_hills(pen: Pen, camera: Camera, horizon: F64, range: Int, color: Color) {
  nearness = F64(range)
  var outline =
    [Point { x: camera.width, y: camera.height }, Point { x: 0.0, y: camera.height }].list()
  for step in 0..=64 {
    x = camera.width * F64(step) / 64.0
    wave = x / camera.scale * 0.23 + 2.1 * nearness
    rise = 0.6 * wave.sin() + 0.28 * (2.3 * wave + nearness).sin() + 0.08 * (6.1 * wave).sin()
    outline.push(Point { x, y: horizon + (1.35 * nearness - 1.9 - rise) * camera.scale })
  }

  brush.fill_shape(pen, outline, color)
}
