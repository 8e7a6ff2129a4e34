// A peach tree. Every one of its blossoms is drawn, alive or dead.
import browser
import math { tau }
import ../rules/tree { Tree, blossoms_per_tree }
import ../rules/units { celsius }
import ./brush { Pen }
import ./camera { Point }
import ./color { Color, blend, ease, hex }

// `seed` makes each tree a little different, `sway` is how far its top leans, in cells, and
// `ripeness` runs from 0 in blossom to 1 in fruit.
pub data Pose { foot: Point, scale: F64, seed: Int, sway: F64, daylight: F64, ripeness: F64 }

// The middle of the crown is this many cells above the ground.
pub const crown_height = 0.92

// Blossoms lie on a sunflower's spiral, which spaces them evenly. They're listed in a jumbled
// order, so that those that die first are scattered through the crown.
const buds: List<Point> = List.filled_by(blossoms_per_tree, i => {
  turn = F64(i * 17 % blossoms_per_tree)
  (angle, reach) = (2.39996 * turn, ((turn + 0.5) / F64(blossoms_per_tree)).sqrt())
  Point { x: 0.64 * reach * angle.cos(), y: crown_height + 0.42 * reach * angle.sin() }
})

// Where a point of the tree is drawn, given in cells across from its foot and up from it.
fn Pose.place(self, across: F64, up: F64) -> Point {
  mirror = if @seed % 2 == 0 { 1.0 } else { -1.0 }
  Point { x: @foot.x + (mirror * across + @sway * up * up) * @scale, y: @foot.y - up * @scale }
}

fn Pose.bud(self, i: Int) -> Point {
  bud = buds[(i + 7 * @seed) % blossoms_per_tree]
  jog = 0.035 * buds[(3 * i + @seed) % blossoms_per_tree].x / 0.64
  @place(bud.x + jog, bud.y - jog)
}

pub fn draw(pen: Pen, tree: Tree, pose: Pose) {
  pen.begin_path()
  pen.ellipse(pose.foot.x, pose.foot.y, 0.5 * pose.scale, 0.15 * pose.scale, 0, 0, tau)
  brush.fill(pen, hex(0x05081a, alpha: 0.25))
  draw_branches(pen, pose)
  if pose.ripeness > 0.0 { draw_leaves(pen, pose) }

  alive = tree.blossoms()
  if pose.ripeness < 0.5 {
    draw_buds(pen, pose, alive, blossoms_per_tree, 1, 0.04, hex(0x6b4a3a))
    draw_blossoms(pen, pose, alive, celsius(tree.temperature()))
  } else {
    draw_peaches(pen, pose, alive)
  }
}

// Peach trees are pruned to an open vase.
fn draw_branches(pen: Pen, pose: Pose) {
  bark = hex(0x1a1220).toward(hex(0x4d3324), pose.daylight)
  fork = pose.place(0.02, 0.3)
  pen.begin_path()
  brush.trace_through(pen, [pose.foot, fork])
  brush.stroke(pen, bark, 0.12 * pose.scale)

  pen.begin_path()
  for (across, up) in [(-0.56, 0.9), (-0.26, 1.2), (0.06, 1.27), (0.34, 1.15), (0.58, 0.86)] {
    (bend, tip) = (pose.place(0.8 * across, 0.52), pose.place(across, up))
    pen.move_to(fork.x, fork.y)
    pen.quadratic_curve_to(bend.x, bend.y, tip.x, tip.y)
  }

  brush.stroke(pen, bark, 0.055 * pose.scale)
}

// Blossoms pale as the frost nears, and are ice blue while it's killing them.
fn draw_blossoms(pen: Pen, pose: Pose, alive: Int, temperature: F64) {
  chill = 0.3 * ease(temperature, -0.8, -2.0) + 0.7 * ease(temperature, -1.95, -2.1)
  size = 0.088 * (1.0 - 0.7 * ease(pose.ripeness, 0.1, 0.5))
  for shade, (warm, cold) in [(0xe8679d, 0x3f9be8), (0xff9cc2, 0x7cc6ff), (0xffd3e3, 0xc8ecff)] {
    color = hex(warm).toward(hex(cold), chill * (1.0 - ease(pose.ripeness, 0.0, 0.2)))
    draw_buds(pen, pose, shade, alive, 3, size, color)
  }
}

fn draw_leaves(pen: Pen, pose: Pose) {
  growth = ease(pose.ripeness, 0.1, 0.65)
  draw_buds(pen, pose, 0, blossoms_per_tree, 2, 0.24 * growth, hex(0x27582f))
  draw_buds(pen, pose, 1, blossoms_per_tree, 2, 0.15 * growth, hex(0x3d7a3a))
}

fn draw_peaches(pen: Pen, pose: Pose, count: Int) {
  ripe = ease(pose.ripeness, 0.5, 1.0)
  for shade, skin in [0xf2703f, 0xff9d52, 0xffc06e] {
    color = hex(0xb9d26a).toward(hex(skin), ripe)
    draw_buds(pen, pose, shade, count, 3, blend(0.026, 0.072, ripe), color)
  }
}

fn draw_buds(pen: Pen, pose: Pose, from: Int, to: Int, step: Int, size: F64, color: Color) {
  pen.begin_path()
  for i in from..to by step {
    at = pose.bud(i)
    brush.dot(pen, at.x, at.y, size * pose.scale)
  }

  brush.fill(pen, color)
}
