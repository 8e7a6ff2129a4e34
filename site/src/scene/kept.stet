// Pictures that are kept from one frame to the next, since copying one is far quicker than painting
// it. A reset of the browser's graphics wipes their canvases, and this file alone deals with that.
import browser
import ./brush { Pen }
import ./camera { Point }
import ./color { Color, byte }

// The browser tells of a reset by an event, but a listener can't change a Layer or a Raster. So
// each marks its pen when it paints, and looks for the mark before it's drawn, since a canvas that
// was wiped has a pen that's as new. The mark is a miter limit other than a new pen's 10. Every
// join in the scene is round, so nothing else sets that limit, and it doesn't show.
const painted_mark = 11.0

fn mark_as_painted(pen: Pen) { pen.miter_limit = painted_mark }

fn is_wiped(canvas: HTMLCanvasElement) -> Bool {
  canvas.get_context("2d")?.miter_limit != painted_mark
}

// A picture that's only painted again when `shows`, which is all that it depends on, has changed,
// or when it has been wiped.
pub type Layer<T: Equal + Copy + Owned> { canvas: HTMLCanvasElement, shows: T? = none }

pub fn Layer.new() -> Layer<T> { Layer { canvas: document.create_element("canvas") } }

// The area is in the pen's units, and `paint` draws with its origin at the area's top left corner.
pub data Area { x: F64, y: F64, width: F64, height: F64, density: F64 }

// If `paint` draws a raster, name it as `includes`. The browser gives each canvas back in its own
// time, so the layer may have been painted while that raster was still blank.
pub fn Layer.draw(
  edit self,
  pen: Pen,
  area: Area,
  shows: T,
  paint: fn(Pen),
  includes: read Raster? = none,
) {
  if @shows != shows
      or is_wiped(@canvas)
      or (includes is some(raster) and is_wiped(raster.canvas)) {
    @shows = shows
    if brush.prepare(@canvas, area.width, area.height, area.density) is some(own_pen) {
      own_pen.clear_rect(0, 0, area.width + 1.0, area.height + 1.0)
      paint(own_pen)
      mark_as_painted(own_pen)
    }
  }

  (width, height) = (F64(@canvas.width) / area.density, F64(@canvas.height) / area.density)
  pen.draw_image(@canvas, area.x, area.y, width, height)
}

// Rounds a slowly changing number, so that a layer that shows it is seldom painted.
pub fn in_steps(value: F64, steps: F64) -> F64 { (value * steps).round() / steps }

// A picture that's worked out pixel by pixel, and then stretched onto the canvas. It keeps the
// pixels, to put them back if it's wiped.
pub type Raster { canvas: HTMLCanvasElement, pixels: ImageData }

pub fn Raster.new(width: Int, height: Int) -> Raster {
  canvas = document.create_element("canvas")
  canvas.width = width
  canvas.height = height
  Raster { canvas, pixels: ImageData(width, height) }
}

pub fn Raster.paint(edit self, color_of: fn(Int) -> Color) {
  @pixels = pixels_for(@canvas, color_of)
  @put_pixels()
}

fn Raster.put_pixels(self) {
  pen = @canvas.get_context("2d") else return
  pen.put_image_data(@pixels, 0, 0)
  mark_as_painted(pen)
}

pub fn Raster.draw(self, pen: Pen, from: Point, to: Point) {
  if is_wiped(@canvas) { @put_pixels() }
  pen.draw_image(@canvas, from.x, from.y, to.x - from.x, to.y - from.y)
}

// Paints a canvas that's itself on the page. No frame draws it, so nothing would look for a mark,
// and this one listens for the event instead.
pub fn paint_once(canvas: HTMLCanvasElement, color_of: fn(Int) -> Color) {
  pen = canvas.get_context("2d") else return
  pixels = pixels_for(canvas, color_of)
  pen.put_image_data(pixels, 0, 0)
  canvas.on_contextrestored(_ => pen.put_image_data(pixels, 0, 0))
}

// `color_of` is given each pixel's number, counting along the rows.
fn pixels_for(canvas: HTMLCanvasElement, color_of: fn(Int) -> Color) -> ImageData {
  (width, height) = (canvas.width, canvas.height)
  var bytes = List.filled(4 * width * height, u8(0))
  for pixel in 0..width * height {
    color = color_of(pixel)
    bytes[4 * pixel] = byte(color.red)
    bytes[4 * pixel + 1] = byte(color.green)
    bytes[4 * pixel + 2] = byte(color.blue)
    bytes[4 * pixel + 3] = byte(color.alpha * 255.0)
  }

  ImageData(bytes, width, height)
}
