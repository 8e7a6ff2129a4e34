// Small helpers for drawing on a canvas.
import browser
import math { tau }
import ./camera { Point }
import ./color { Color }

pub type Pen = CanvasRenderingContext2D

// Gives a canvas `density` pixels to each unit, and returns a pen that draws in those units.
pub fn prepare(canvas: HTMLCanvasElement, width: F64, height: F64, density: F64) -> Pen? {
  columns = (width * density).ceil().to_int_clamped(low: 1)
  rows = (height * density).ceil().to_int_clamped(low: 1)
  if canvas.width != columns or canvas.height != rows {
    canvas.width = columns
    canvas.height = rows
  }

  pen = try canvas.get_context("2d")
  pen.set_transform(density, 0, 0, density, 0, 0)
  pen.line_cap = :round
  pen.line_join = :round
  pen
}

// Adds a line through the points to the current path.
pub fn trace_through(pen: Pen, points: [Point]) {
  for i, point in points {
    if i == 0 { pen.move_to(point.x, point.y) } else { pen.line_to(point.x, point.y) }
  }
}

pub fn fill_shape(pen: Pen, corners: [Point], color: Color) {
  pen.begin_path()
  trace_through(pen, corners)
  fill(pen, color)
}

// Adds a circle to the current path.
pub fn dot(pen: Pen, x: F64, y: F64, radius: F64) {
  pen.move_to(x + radius, y)
  pen.arc(x, y, radius, 0, tau)
}

pub fn fill(pen: Pen, color: Color) {
  pen.fill_style = color.css()
  pen.fill()
}

pub fn stroke(pen: Pen, color: Color, width: F64) {
  pen.stroke_style = color.css()
  pen.line_width = width
  pen.stroke()
}

pub fn glow(pen: Pen, at: Point, radius: F64, color: Color) {
  light = pen.create_radial_gradient(at.x, at.y, 0, at.x, at.y, radius)
  light.add_color_stop(0, color.css())
  light.add_color_stop(0.35, color.faded(0.35).css())
  light.add_color_stop(1, color.faded(0.0).css())
  pen.fill_style = light
  pen.fill_rect(at.x - radius, at.y - radius, 2.0 * radius, 2.0 * radius)
}
