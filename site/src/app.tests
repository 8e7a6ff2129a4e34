import test_tabs { BrowserTab, css, open_tab, wait }
import ./helpers { camera_of, color_at, count_in_crown, is_pink, start_night }
import ./rules/orchard { orchards }
import ./scene/camera { Point, spot_at }

with test_tabs

test "the page opens on a dark sky over the land" {
  tab = open_tab("/")
  wait(100ms)
  sky = tab.color_at(css("#scene"), 900.0, 5.0)
  expect sky.r < 40 and sky.b > sky.r
}

test "at dusk the trees are in blossom, and there are none between the rows" {
  tab = open_tab("/")
  wait(100ms)
  expect count_in_crown(tab, orchards[0], Point { x: 5.0, y: 3.0 }, is_pink) > 10
  expect count_in_crown(tab, orchards[0], Point { x: 9.0, y: 7.0 }, is_pink) == 0
}

test "frost whitens the hollow and turns its blossoms blue, while the knoll stays pink" {
  set_time_limit(2m)
  tab = start_night(is_calm: true)
  wait(27s)
  camera = camera_of(tab)
  (hollow, knoll) = (Point { x: 5.0, y: 3.0 }, Point { x: -5.0, y: -3.0 })
  expect color_at(tab, camera.on_ground(orchards[0], Point { x: 4.0, y: 3.3 })).g > 170
  expect color_at(tab, camera.on_ground(orchards[0], Point { x: -4.0, y: -2.7 })).g < 130
  expect count_in_crown(tab, orchards[0], hollow, is_pink) == 0
  expect count_in_crown(tab, orchards[0], knoll, is_pink) > 5
}

// How red the warm layer is to the east, the south and the west of the fan.
fn glows(tab: BrowserTab) -> List<Int> {
  camera = camera_of(tab)
  [90.0, 180.0, 270.0].map(bearing => color_at(tab, camera.overhead(spot_at(bearing, 7.0))).r)
}

test "the warm layer dims on the side where the fan is held, and hardly at all elsewhere" {
  tab = start_night(is_calm: true)
  wait(1500ms)
  before = glows(tab)
  tab.key_down("space")
  wait(8s)
  after = glows(tab)
  expect after[0] < before[0] - 30
  expect (after[1] - before[1]).abs() < 10 and (after[2] - before[2]).abs() < 10
}

test "the wedge on the ground points where the fan is held" {
  tab = start_night(is_calm: true)
  camera = camera_of(tab)
  (east, west) = (Point { x: 11.0, y: 0.5 }, Point { x: -11.0, y: 0.5 })
  wait(4500ms)
  tab.key_down("space")
  wait(1s)
  expect color_at(tab, camera.on_ground(orchards[0], west)).r
    > color_at(tab, camera.on_ground(orchards[0], east)).r + 30
}

test "on a phone, held either way, the orchard and the button are both in view" {
  (width, height) = each((360, 640), (844, 390))
  tab = open_tab("/")
  tab.resize(width, height)
  for button in ["Start the night", "Hold to blow"] {
    (box, scene) = (tab.bounding_box(button), tab.bounding_box(css("#scene")))
    expect box.y + box.height <= F64(height) and not box.overlaps(scene) and scene.height > 250.0
    expect not tab.overflows_horizontally(css("html"))
    expect not tab.overflows_horizontally(css(".panel"))
    tab.click(button)
  }
}
