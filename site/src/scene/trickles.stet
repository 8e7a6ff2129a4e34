// Faint dashes that run down the slopes, to show which way the cold is draining.
import browser
import ../rules/orchard { Orchard }
import ./brush { Pen }
import ./camera { Camera, Point, rim, spot_at }
import ./color { hex }
import ./land { Patch }

const count = 90
const stride = 0.4

// Ground that falls by less than this many meters in a cell counts as level.
const least_slope = 0.06

pub type Trickles { paths: List<List<Patch>> }

pub fn Trickles.new(orchard: Orchard) -> Trickles {
  sources =
    List.filled_by(count, i => spot_at(137.508 * F64(i), rim * (F64(i) / F64(count)).sqrt()))
  Trickles { paths: sources.map(source => run_downhill(orchard, source)) }
}

fn run_downhill(orchard: Orchard, source: Point) -> List<Patch> {
  var path = [Patch { x: source.x, y: source.y, meters: orchard.height(source.x, source.y) }].list()
  for i in 0..12 {
    here = path[i]
    east = (here.meters - orchard.height(here.x + 0.01, here.y)) / 0.01
    south = (here.meters - orchard.height(here.x, here.y + 0.01)) / 0.01
    slope = east.hypot(south)
    if slope < least_slope { break }
    (x, y) = (here.x + stride * east / slope, here.y + stride * south / slope)
    if orchard.height(x, y) >= here.meters { break }
    path.push(Patch { x, y, meters: orchard.height(x, y) })
  }

  path
}

pub fn Trickles.draw(self, pen: Pen, camera: Camera, seconds: F64, opacity: F64) {
  pen.set_line_dash([0.35 * camera.scale, 2.1 * camera.scale])
  for wave in 0..3 {
    pen.line_dash_offset = -(0.55 * seconds + 0.8 * F64(wave)) * camera.scale
    pen.begin_path()
    for i in wave..count by 3 {
      brush.trace_through(pen, @paths[i].map(it => camera.place(it.x, it.y, it.meters)))
    }

    brush.stroke(pen, hex(0xbcd8ff, alpha: 0.3 * opacity), 0.05 * camera.scale)
  }

  pen.set_line_dash(List<F64>())
}
