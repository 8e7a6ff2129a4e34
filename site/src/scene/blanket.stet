// The warm layer, drawn as a glowing sheet at the height of the fan. It's a map of the orchard, and
// goes dark wherever the warmth has been drawn down.
import browser
import math { tau }
import ./brush { Pen }
import ./camera { Camera, Point, rim, spot_at }
import ./color { along, ease, hex, scatter }
import ./kept { Raster }
import ./probe { Probe }

const size = 128

const by_temperature = [
  (-1.0, hex(0x7a2f5a, alpha: 0.0)),
  (1.0, hex(0xd4486a, alpha: 0.3)),
  (3.5, hex(0xff7a45, alpha: 0.66)),
  (7.0, hex(0xffb648, alpha: 0.95)),
]

// `veil` is how thick the sheet looks at each pixel.
pub type Blanket { probes: List<Probe>, veil: List<F64>, picture: Raster }

pub fn Blanket.new() -> Blanket {
  spots = List.filled_by(size * size, i => Point { x: across(i % size), y: across(i / size) })
  Blanket {
    probes: spots.map(spot => Probe(spot)),
    veil: spots.map(spot => thickness(spot)),
    picture: Raster(size, size),
  }
}

// Faint spiral bands, which thin out toward the edge.
fn thickness(spot: Point) -> F64 {
  (distance, angle) = (spot.x.hypot(spot.y), spot.y.atan2(spot.x))
  wobble = (0.5 * spot.x).sin() + (0.7 * spot.y + 0.3 * spot.x).cos()
  bands = 0.6 * (1.5 * distance + 2.0 * angle + wobble).sin() + 0.4 * (3.1 * distance - angle).sin()
  (0.72 + 0.2 * bands) * (1.0 - ease(distance, 6.0, rim + 0.3))
}

pub fn Blanket.update(edit self, temperatures: [F64]) {
  @picture.paint(i => along(by_temperature, @probes[i].read(temperatures)).faded(@veil[i]))
}

fn across(pixel: Int) -> F64 { ((F64(pixel) + 0.5) / F64(size) * 2.0 - 1.0) * rim }

pub fn Blanket.draw(
  self,
  pen: Pen,
  camera: Camera,
  temperatures: [F64],
  seconds: F64,
  opacity: F64,
) {
  (from, to) =
    (camera.overhead(Point { x: -rim, y: -rim }), camera.overhead(Point { x: rim, y: rim }))
  pen.global_alpha = opacity
  pen.global_composite_operation = :screen
  @picture.draw(pen, from, to)
  pen.global_composite_operation = :source_over

  // The outline stays, to show how much has gone.
  pen.begin_path()
  pen.ellipse(camera.hub.x, camera.hub.y, camera.hub.x - from.x, camera.hub.y - from.y, 0, 0, tau)
  brush.stroke(pen, hex(0xffb066, alpha: 0.2), 1.0)
  draw_embers(pen, camera, temperatures, seconds)

  pen.font = "italic {max(0.4 * camera.scale, 12.0)}px Georgia, serif"
  pen.text_align = :center
  pen.fill_style = "#ffcf9c"
  pen.fill_text("the warm layer", camera.hub.x + 7.5 * camera.scale, from.y + 0.05 * camera.scale)
  pen.global_alpha = 1
}

// Each ember goes out when the air around it cools to a temperature of its own.
fn draw_embers(pen: Pen, camera: Camera, temperatures: [F64], seconds: F64) {
  pen.begin_path()
  for ember in 0..170 {
    bearing = 137.508 * F64(ember) + 1.5 * seconds * (scatter(ember, 1) - 0.5)
    spot = spot_at(bearing, (rim - 0.6) * (F64(ember) / 170.0).sqrt())
    life = ease(Probe(spot).read(temperatures) - 6.0 * scatter(ember, 2), -0.5, 0.5)
    bob = 0.14 * camera.scale * (0.8 * seconds + F64(ember)).sin()
    at = camera.overhead(spot)
    if life > 0.0 {
      brush.dot(pen, at.x, at.y + bob, life * (0.5 + 0.022 * camera.scale))
    }
  }

  brush.fill(pen, hex(0xffe9bd, alpha: 0.85))
}
