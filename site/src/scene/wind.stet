// The fan's draft: the wedge that it covers on the ground, and the streaks of air that it pulls out
// of the warm layer and throws down among the trees.
import browser
import random { Rng }
import ../rules/fan { half_width }
import ../rules/orchard { Orchard }
import ./brush { Pen }
import ./camera { Camera, Point, rim, spot_at }
import ./color { blend, ease, hex }
import ./probe { Fields }
import ./tower { Rotor }

const flight_seconds = 0.9

// `progress` runs from 0 in the warm layer to 1 when the streak's head lands on `spot`.
data Streak { spot: Point, meters: F64, is_warm: Bool, progress: F64 = 0.0 }

pub type Wind { streaks: List<Streak> = [], owed: F64 = 0.0, rng: Rng }

pub fn Wind.new() -> Wind { Wind { rng: random.new(1) } }

pub fn Wind.carry(edit self, seconds: F64) {
  for edit streak in @streaks { streak.progress += seconds / flight_seconds }
  @streaks.retain(streak => streak.progress < 1.12)
}

pub fn Wind.blow(edit self, orchard: Orchard, fields: Fields, rotor: Rotor, seconds: F64) {
  @owed += seconds * blend(14.0, 170.0, rotor.power)
  while @owed >= 1.0 {
    @owed -= 1.0
    aside = (@rng.float() - @rng.float()) * F64(half_width)
    spot = spot_at(rotor.heading + aside, blend(2.5, rim - 0.5, @rng.float()))

    // The less warmth there is to bring down, the fewer of the streaks glow.
    is_warm = fields.warmth_at(spot) > 2.5 * @rng.float()
    progress = @rng.float() * seconds / flight_seconds
    @streaks.push(Streak { spot, meters: orchard.height(spot.x, spot.y), is_warm, progress })
  }
}

pub fn Wind.draw(self, pen: Pen, camera: Camera) {
  for (is_warm, color) in [(false, hex(0xb4c4ee, alpha: 0.22)), (true, hex(0xffbd73, alpha: 0.6))] {
    pen.begin_path()
    for streak in @streaks {
      if streak.is_warm != is_warm { continue }
      tail = List.filled_by(4, i => streak.place(camera, streak.progress - 0.04 * F64(i)))
      brush.trace_through(pen, tail)
    }

    brush.stroke(pen, color, 0.4 + 0.03 * camera.scale)
  }
}

// A streak curves in toward the fan, and then out and down.
fn Streak.place(self, camera: Camera, progress: F64) -> Point {
  part = progress.clamp(0.0, 1.0)
  (from, to) = (camera.overhead(@spot), camera.place(@spot.x, @spot.y, @meters))
  bend = camera.overhead(Point { x: -0.45 * @spot.x, y: -0.45 * @spot.y })
  Point {
    x: blend(blend(from.x, bend.x, part), blend(bend.x, to.x, part), part),
    y: blend(blend(from.y, bend.y, part), blend(bend.y, to.y, part), part),
  }
}

// The wedge is what the player aims with. Its layers make it brightest where the draft is.
pub fn draw_wedge(pen: Pen, camera: Camera, orchard: Orchard, rotor: Rotor, opacity: F64) {
  light = hex(0xffc478).toward(hex(0xff9638), rotor.power).faded(opacity)
  for part in [0.3, 0.6, 0.9] {
    outline = wedge(camera, orchard, rotor.heading, part * F64(half_width))
    brush.fill_shape(pen, outline, light.faded(blend(0.07, 0.11, rotor.power)))
  }

  // The dark line under the bright one keeps the outline clear on white frost.
  brush.stroke(pen, hex(0x5a2a10, alpha: 0.4 * opacity), 3.4 + rotor.power)
  brush.stroke(pen, light, 1.4 + rotor.power)
}

fn wedge(camera: Camera, orchard: Orchard, heading: F64, spread: F64) -> List<Point> {
  out = List.filled_by(12, i => spot_at(heading - spread, rim * F64(i) / 12.0))
  across = List.filled_by(8, i => spot_at(heading + spread * (F64(i) / 4.0 - 1.0), rim))
  back = List.filled_by(13, i => spot_at(heading + spread, rim * F64(12 - i) / 12.0))
  (out + across + back).map(spot => camera.on_ground(orchard, spot))
}

// How far the draft bends a tree to the right, for each unit of its height.
pub fn lean(rotor: Rotor, bearing: F64, seconds: F64) -> F64 {
  exposure = ease(rotor.turn_to(bearing).abs(), F64(half_width), 0.0)
  gust = 0.6 * spot_at(rotor.heading, 1.0).x + 0.4 * (11.0 * seconds + bearing).sin()
  exposure * blend(0.04, 0.2, rotor.power) * gust
}
