// The four compass points around the rim, which show the way that the advice names.
import browser
import ../rules/orchard { Orchard }
import ./brush { Pen }
import ./camera { Camera, Point, rim, spot_at }
import ./color { hex }

// A letter on a dark disc, which keeps it clear against frost, the draft and the sky.
pub data Mark { letter: Text, middle: Point, radius: F64 }

pub fn marks(camera: Camera, orchard: Orchard) -> List<Mark> {
  // On a phone the marks stop shrinking with the orchard, so that they can still be read.
  radius = max(0.5 * camera.scale, 10.0)

  // Each is moved right and down from the rim. The mast hides the rim due north, so the N goes
  // beside it, between the back row's crowns and the blades.
  moves = [
    ("N", 2.1 * radius, -radius - 0.25 * camera.scale),
    ("E", 0.0, 0.0),
    ("S", 0.0, 0.5 * radius),
    ("W", 0.0, 0.0),
  ]

  List.filled_by(moves.size, i => {
    (letter, right, down) = moves[i]
    edge = camera.on_ground(orchard, spot_at(90.0 * F64(i), rim))
    Mark { letter, middle: Point { x: edge.x + right, y: edge.y + down }, radius }
  })
}

pub fn draw(pen: Pen, camera: Camera, orchard: Orchard, opacity: F64) {
  pen.save()
  pen.global_alpha = opacity
  pen.text_align = :center
  for mark in marks(camera, orchard) {
    pen.begin_path()
    brush.dot(pen, mark.middle.x, mark.middle.y, mark.radius)
    brush.fill(pen, hex(0x0b1024))
    brush.stroke(pen, hex(0x8f98c4), 1.0)
    pen.font = "bold {1.4 * mark.radius}px sans-serif"
    pen.fill_style = "#eef0fb"
    pen.fill_text(mark.letter, mark.middle.x, mark.middle.y + 0.5 * mark.radius)
  }

  pen.restore()
}
