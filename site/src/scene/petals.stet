// A petal falls for each blossom that dies.
import browser
import math { tau }
import ../rules/grid
import ../rules/night { Night }
import ../rules/orchard { Orchard }
import ./brush { Pen }
import ./camera { Camera, Point }
import ./color { ease, hex, scatter }
import ./trees { crown_height }

const fall_seconds = 1.8

// `progress` runs from 0 in the crown to 1 when it has faded on the ground.
data Petal { spot: Point, seed: Int, progress: F64 = 0.0 }

// `alive` is how many blossoms each tree had in the last frame.
pub type Petals { falling: List<Petal> = [], alive: List<Int> = [] }

pub fn Petals.new() -> Petals { Petals {} }

pub fn Petals.fall(edit self, night: Night, seconds: F64) {
  for edit petal in @falling { petal.progress += seconds / fall_seconds }
  @falling.retain(petal => petal.progress < 1.0)

  // The last frame before a dusk was of other trees, which may have had more.
  if night.tick() == 0 { @alive.clear() }
  for i, before in @alive {
    cell = grid.plots[i].cell
    for blossom in night.trees[i].blossoms()..before {
      spot = Point { x: F64(cell.x) + 1.3 * (scatter(blossom, i) - 0.5), y: F64(cell.y) + 0.2 }
      @falling.push(Petal { spot, seed: blossom + i })
    }
  }

  @alive = night.trees.map(tree => tree.blossoms())
}

pub fn Petals.draw(self, pen: Pen, camera: Camera, orchard: Orchard) {
  for petal in @falling {
    ground = camera.on_ground(orchard, petal.spot)
    flutter = (9.0 * petal.progress + F64(petal.seed)).sin()
    x = ground.x + 0.14 * flutter * camera.scale
    y = ground.y - crown_height * ease(petal.progress, 0.8, 0.0) * camera.scale
    pen.begin_path()
    pen.ellipse(x, y, 0.1 * camera.scale, 0.055 * camera.scale, flutter, 0, tau)
    brush.fill(pen, hex(0xf0679f).toward(hex(0x6b4a3a, alpha: 0.0), ease(petal.progress, 0.4, 1.0)))
  }
}
