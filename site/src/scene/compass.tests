import test_tabs { BrowserTab, wait }
import ../helpers { camera_of, canvas_sizes, choose_orchard, color_at, open_page, phone }
import ../rules/grid
import ../rules/orchard { orchards }

// Whether the mark touches the box that reaches so many cells to each side of a point, up and down.
fn touches(mark: Mark, camera: Camera, at: Point, reach: (F64, F64, F64)) -> Bool {
  (side, up, down) = (reach.0 * camera.scale, reach.1 * camera.scale, reach.2 * camera.scale)
  x = mark.middle.x.clamp(at.x - side, at.x + side)
  y = mark.middle.y.clamp(at.y - up, at.y + down)
  (mark.middle.x - x).hypot(mark.middle.y - y) <= mark.radius
}

test "each mark is whole on the canvas, and clear of the trees and the mast" {
  (orchard, (width, height)) = (orchards[each(0..5)], canvas_sizes[each(0..10)])
  camera = Camera(width, height)
  for mark in marks(camera, orchard) {
    expect mark.radius >= 10.0
    expect mark.radius <= mark.middle.x <= width - mark.radius
    expect mark.radius <= mark.middle.y <= height - mark.radius
    for plot in grid.plots {
      foot = camera.on_ground(orchard, Point { x: F64(plot.cell.x), y: F64(plot.cell.y) })
      expect not touches(mark, camera, foot, (0.95, 1.5, 0.2))
    }

    mast = (camera.on_ground(orchard, Point { x: 0.0, y: 0.0 }).y - camera.hub.y) / camera.scale
    expect not touches(mark, camera, camera.hub, (0.17, 0.0, mast))
  }
}

test "north is at the back, and east is on the right" {
  camera = Camera(360.0, 395.0)
  all = marks(camera, orchards[each(0..5)])
  expect all.sorted_by(mark => mark.middle.x.to_int_clamped()).map(mark => mark.letter)
    == ["W", "S", "N", "E"]
  by_depth = all.sorted_by(mark => mark.middle.y.to_int_clamped())
  expect by_depth[0].letter == "N" and by_depth[3].letter == "S"
}

// Each mark has to show both the white of its letter and the dark of its disc.
fn shown_marks(tab: BrowserTab, orchard: Orchard) -> List<Text> {
  marks(camera_of(tab), orchard)
    .filter(mark => {
      across = List.filled_by(17, i => color_at(tab, Point {
        x: mark.middle.x + F64(i - 8),
        y: mark.middle.y,
      }))

      across.any(it => min(it.r, it.b) > 200) and across.any(it => max(it.r, it.b) < 45)
    })
    .map(mark => mark.letter)
}

test "a phone shows the marks at dusk and at night, and a draft to the east points at the E"
    with test_tabs {
  set_time_limit(2m)
  tab = open_page(size: phone)
  choose_orchard(tab, "Black Frost")
  wait(500ms)
  expect shown_marks(tab, orchards[4]) == ["N", "E", "S", "W"]

  tab.click("Start the night")
  wait(1500ms)
  tab.key_down("space")
  wait(1s)
  expect shown_marks(tab, orchards[4]) == ["N", "E", "S", "W"]

  // The ground just short of a mark glows orange if the draft is on it.
  camera = camera_of(tab)
  lit = marks(camera, orchards[4]).filter(mark => {
    inward = (1.2 * mark.radius).copysign(camera.center.x - mark.middle.x)
    ground = color_at(tab, Point { x: mark.middle.x + inward, y: mark.middle.y + 4.0 })
    ground.r > ground.b + 30
  })

  expect lit.map(mark => mark.letter) == ["E"]
}
