// Most of the scene is the same from one frame to the next, and copying it is far quicker than
// painting it.
import browser
import ./brush { Pen }

// A picture that's only painted again when `shows`, which is all that it depends on, has changed,
// or when a reset of the browser's graphics has wiped it.
pub type Layer<T: Equal + Copy + Owned> { canvas: HTMLCanvasElement, shows: T? = none }

pub fn Layer.new() -> Layer<T> { Layer { canvas: document.create_element("canvas") } }

// The area is in the pen's units, and `paint` draws with its origin at the area's top left corner.
pub data Area { x: F64, y: F64, width: F64, height: F64, density: F64 }

pub fn Layer.draw(edit self, pen: Pen, area: Area, shows: T, paint: fn(Pen)) {
  if @shows != shows or @is_wiped() {
    @shows = shows
    if prepare(@canvas, area.width, area.height, area.density) is some(own_pen) {
      own_pen.clear_rect(0, 0, area.width + 1.0, area.height + 1.0)
      paint(own_pen)
    }
  }

  (width, height) = (F64(@canvas.width) / area.density, F64(@canvas.height) / area.density)
  pen.draw_image(@canvas, area.x, area.y, width, height)
}

// A canvas that was wiped has a pen that's as new, which has lost the round cap that `prepare`
// gave.
fn Layer.is_wiped(self) -> Bool { @canvas.get_context("2d")?.line_cap != :round }

// The next `draw` paints it again, whatever it shows.
pub fn Layer.forget(edit self) { @shows = none }

// Gives a canvas `density` pixels to each unit, and returns a pen that draws in those units.
pub fn prepare(canvas: HTMLCanvasElement, width: F64, height: F64, density: F64) -> Pen? {
  columns = (width * density).ceil().to_int_clamped(low: 1)
  rows = (height * density).ceil().to_int_clamped(low: 1)
  if canvas.width != columns or canvas.height != rows {
    canvas.width = columns
    canvas.height = rows
  }

  pen = try canvas.get_context("2d")
  pen.set_transform(density, 0, 0, density, 0, 0)
  pen.line_cap = :round
  pen.line_join = :round
  pen
}

// Rounds a slowly changing number, so that a layer that shows it is seldom painted.
pub fn in_steps(value: F64, steps: F64) -> F64 { (value * steps).round() / steps }
