// Small helpers for drawing on a canvas.
import browser
import math { tau }
import ./camera { Point }
import ./color { Color, byte }

pub type Pen = CanvasRenderingContext2D

// Adds a line through the points to the current path.
pub fn trace_through(pen: Pen, points: [Point]) {
  for i, point in points {
    if i == 0 { pen.move_to(point.x, point.y) } else { pen.line_to(point.x, point.y) }
  }
}

pub fn fill_shape(pen: Pen, corners: [Point], color: Color) {
  pen.begin_path()
  trace_through(pen, corners)
  fill(pen, color)
}

// Adds a circle to the current path.
pub fn dot(pen: Pen, x: F64, y: F64, radius: F64) {
  pen.move_to(x + radius, y)
  pen.arc(x, y, radius, 0, tau)
}

pub fn fill(pen: Pen, color: Color) {
  pen.fill_style = color.css()
  pen.fill()
}

pub fn stroke(pen: Pen, color: Color, width: F64) {
  pen.stroke_style = color.css()
  pen.line_width = width
  pen.stroke()
}

pub fn glow(pen: Pen, at: Point, radius: F64, color: Color) {
  light = pen.create_radial_gradient(at.x, at.y, 0, at.x, at.y, radius)
  light.add_color_stop(0, color.css())
  light.add_color_stop(0.35, color.faded(0.35).css())
  light.add_color_stop(1, color.faded(0.0).css())
  pen.fill_style = light
  pen.fill_rect(at.x - radius, at.y - radius, 2.0 * radius, 2.0 * radius)
}

// `color_of` is given each pixel's number, counting along the rows.
pub fn pixels(width: Int, height: Int, color_of: fn(Int) -> Color) -> ImageData {
  var bytes = List.filled(4 * width * height, u8(0))
  for pixel in 0..width * height {
    color = color_of(pixel)
    bytes[4 * pixel] = byte(color.red)
    bytes[4 * pixel + 1] = byte(color.green)
    bytes[4 * pixel + 2] = byte(color.blue)
    bytes[4 * pixel + 3] = byte(color.alpha * 255.0)
  }

  ImageData(bytes, width, height)
}

// A picture that's worked out pixel by pixel, and then stretched onto the canvas. It keeps the
// pixels, since a reset of the browser's graphics wipes its own canvas.
pub type Raster { canvas: OffscreenCanvas, pixels: ImageData }

pub fn Raster.new(width: Int, height: Int) -> Raster {
  Raster { canvas: OffscreenCanvas(width, height), pixels: ImageData(width, height) }
}

pub fn Raster.paint(edit self, color_of: fn(Int) -> Color) {
  @pixels = pixels(@canvas.width, @canvas.height, color_of)
  @put_pixels()
}

fn Raster.put_pixels(self) {
  pen = @canvas.get_context("2d") else return
  pen.put_image_data(@pixels, 0, 0)
  pen.line_cap = :round
}

// A canvas that was wiped has a pen that's as new, which has lost its round cap.
pub fn Raster.is_wiped(self) -> Bool { @canvas.get_context("2d")?.line_cap != :round }

pub fn Raster.draw(self, pen: Pen, from: Point, to: Point) {
  if @is_wiped() { @put_pixels() }
  pen.draw_image(@canvas, from.x, from.y, to.x - from.x, to.y - from.y)
}
