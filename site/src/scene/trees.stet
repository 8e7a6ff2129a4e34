// A peach tree. Every one of its blossoms is drawn, alive or dead.
import browser
import math { tau }
import ../rules/tree { Tree, blossoms_per_tree }
import ../rules/units { celsius }
import ../rules/weather { Growth }
import ./brush { Pen }
import ./camera { Camera, Point }
import ./color { Color, blend, ease, hex }
import ./kept { Area, Layer, in_steps }

// All that decides how a tree looks. `seed` makes each one a little different, `chill` runs from 0
// for pink to 1 for ice blue, and `ripeness` from 0 in blossom to 1 in fruit.
pub type Look {
  seed: Int,
  growth: Growth,
  alive: Int,
  chill: F64,
  daylight: F64,
  ripeness: F64,
  scale: F64,
  density: F64,
}

// Blossoms pale as the frost nears, and are ice blue while it's killing them.
pub fn Look.of(
  tree: Tree,
  growth: Growth,
  seed: Int,
  camera: Camera,
  daylight: F64,
  morning: F64,
  has_harvest: Bool,
) -> Look {
  chill = if tree.is_freezing() { 1.0 } else { 0.4 * ease(celsius(tree.margin()), 1.2, 0.0) }
  Look {
    seed,
    growth,
    alive: tree.blossoms(),
    chill: in_steps(chill * (1.0 - ease(morning, 0.0, 0.2)), 16.0),
    daylight: in_steps(daylight, 8.0),
    ripeness: if has_harvest { morning } else { 0.0 },
    scale: camera.scale,
    density: camera.density,
  }
}

// A tree's picture reaches this many cells to each side of its foot, above it and below it.
const room = (0.95, 1.65, 0.2)

// The middle of the crown is this many cells above the ground.
pub const crown_height = 0.92

// Blossoms lie on a sunflower's spiral, which spaces them evenly. They're listed in a jumbled
// order, so that those that die first are scattered through the crown.
const buds: List<Point> = List.filled_by(blossoms_per_tree, i => {
  turn = F64(i * 17 % blossoms_per_tree)
  (angle, reach) = (2.39996 * turn, ((turn + 0.5) / F64(blossoms_per_tree)).sqrt())
  Point { x: 0.64 * reach * angle.cos(), y: crown_height + 0.42 * reach * angle.sin() }
})

// Where a point is in the tree's picture, given in cells across from its foot and up from it.
fn Look.place(self, across: F64, up: F64) -> Point {
  mirror = if @seed % 2 == 0 { 1.0 } else { -1.0 }
  Point { x: (room.0 + mirror * across) * @scale, y: (room.1 - up) * @scale }
}

fn Look.bud(self, i: Int) -> Point {
  bud = buds[(i + 7 * @seed) % blossoms_per_tree]
  jog = 0.035 * buds[(3 * i + @seed) % blossoms_per_tree].x / 0.64
  @place(bud.x + jog, bud.y - jog)
}

// `lean` is how far the wind pushes the tree to the right, for each unit of its height.
pub fn draw(pen: Pen, edit sprite: Layer<Look>, look: Look, foot: Point, lean: F64) {
  area = Area {
    x: -room.0 * look.scale,
    y: -room.1 * look.scale,
    width: 2.0 * room.0 * look.scale,
    height: (room.1 + room.2) * look.scale,
    density: look.density,
  }

  pen.save()
  pen.transform(1, 0, -lean, 1, foot.x, foot.y)
  sprite.draw(pen, area, look, own_pen => paint(own_pen, look))
  pen.restore()
}

fn paint(pen: Pen, look: Look) {
  foot = look.place(0.0, 0.0)
  pen.begin_path()
  pen.ellipse(foot.x, foot.y, 0.5 * look.scale, 0.15 * look.scale, 0, 0, tau)
  brush.fill(pen, hex(0x05081a, alpha: 0.25))
  draw_branches(pen, look)
  if look.ripeness > 0.0 or look.growth == :petal_fall { draw_leaves(pen, look) }

  if look.ripeness < 0.5 {
    draw_buds(pen, look, look.alive, blossoms_per_tree, 1, 0.04, hex(0x6b4a3a))
    draw_blossoms(pen, look)
  } else {
    draw_peaches(pen, look)
  }
}

// Peach trees are pruned to an open vase.
fn draw_branches(pen: Pen, look: Look) {
  bark = hex(0x1a1220).toward(hex(0x4d3324), look.daylight)
  fork = look.place(0.02, 0.3)
  pen.begin_path()
  brush.trace_through(pen, [look.place(0.0, 0.0), fork])
  brush.stroke(pen, bark, 0.12 * look.scale)

  pen.begin_path()
  for (across, up) in [(-0.56, 0.9), (-0.26, 1.2), (0.06, 1.27), (0.34, 1.15), (0.58, 0.86)] {
    (bend, tip) = (look.place(0.8 * across, 0.52), look.place(across, up))
    pen.move_to(fork.x, fork.y)
    pen.quadratic_curve_to(bend.x, bend.y, tip.x, tip.y)
  }

  brush.stroke(pen, bark, 0.055 * look.scale)
}

// Tight buds are small and deep pink, and the last blossoms are pale.
fn draw_blossoms(pen: Pen, look: Look) {
  (full_size, pinks) = match look.growth {
    :pink_bud => (0.06, [0xe0448f, 0xf25c9f, 0xff7db4])
    :full_bloom => (0.088, [0xe8679d, 0xff9cc2, 0xffd3e3])
    :petal_fall => (0.078, [0xf5c4d6, 0xffdde9, 0xfff1f5])
  }

  size = full_size * (1.0 - 0.7 * ease(look.ripeness, 0.1, 0.5))
  for shade, cold in [0x3f9be8, 0x7cc6ff, 0xc8ecff] {
    color = hex(pinks[shade]).toward(hex(cold), look.chill)
    draw_buds(pen, look, shade, look.alive, 3, size, color)
  }
}

fn draw_leaves(pen: Pen, look: Look) {
  first_leaves = if look.growth == :petal_fall { 0.55 } else { 0.0 }
  fullness = blend(first_leaves, 1.0, ease(look.ripeness, 0.1, 0.65))
  draw_buds(pen, look, 0, blossoms_per_tree, 2, 0.24 * fullness, hex(0x27582f))
  draw_buds(pen, look, 1, blossoms_per_tree, 2, 0.15 * fullness, hex(0x3d7a3a))
}

fn draw_peaches(pen: Pen, look: Look) {
  ripe = ease(look.ripeness, 0.5, 1.0)
  for shade, skin in [0xf2703f, 0xff9d52, 0xffc06e] {
    color = hex(0xb9d26a).toward(hex(skin), ripe)
    draw_buds(pen, look, shade, look.alive, 3, blend(0.026, 0.072, ripe), color)
  }
}

fn draw_buds(pen: Pen, look: Look, from: Int, to: Int, step: Int, size: F64, color: Color) {
  pen.begin_path()
  for i in from..to by step {
    at = look.bud(i)
    brush.dot(pen, at.x, at.y, size * look.scale)
  }

  brush.fill(pen, color)
}
