import test_tabs { BrowserTab, css, open_tab, wait }
import ../helpers {
  camera_of, color_at, count_in_crown, is_icy, is_pink, open_spring, save_spring, spring_after,
  start_night, text_of,
}
import ../rules/orchard { orchards }
import ./camera { spot_at }

with test_tabs

test "the page opens on a dark sky over the land" {
  tab = open_tab("/")
  wait(100ms)
  sky = tab.color_at(css("#scene"), 900.0, 5.0)
  expect sky.r < 40 and sky.b > sky.r
}

test "at dusk the trees are in blossom, and there are none between the rows" {
  tab = open_tab("/")
  wait(100ms)
  expect count_in_crown(tab, orchards[0], Point { x: 5.0, y: 3.0 }, is_pink) > 10
  expect count_in_crown(tab, orchards[0], Point { x: 9.0, y: 7.0 }, is_pink) == 0
}

test "frost whitens the hollow and turns its blossoms blue, while the knoll stays pink" {
  set_time_limit(2m)
  tab = start_night(is_calm: true)
  wait(27s)
  camera = camera_of(tab)
  (hollow, knoll) = (Point { x: 5.0, y: 3.0 }, Point { x: -5.0, y: -3.0 })
  expect color_at(tab, camera.on_ground(orchards[0], Point { x: 4.0, y: 3.3 })).g > 170
  expect color_at(tab, camera.on_ground(orchards[0], Point { x: -4.0, y: -2.7 })).g < 130
  expect count_in_crown(tab, orchards[0], hollow, is_pink) == 0
  expect count_in_crown(tab, orchards[0], knoll, is_pink) > 5
}

// How red the warm layer is to the east, the south and the west of the fan.
fn glows(tab: BrowserTab) -> List<Int> {
  camera = camera_of(tab)
  [90.0, 180.0, 270.0].map(bearing => color_at(tab, camera.overhead(spot_at(bearing, 7.0))).r)
}

test "the warm layer dims on the side where the fan is held, and hardly at all elsewhere" {
  tab = start_night(is_calm: true)
  wait(1500ms)
  before = glows(tab)
  tab.key_down("space")
  wait(8s)
  after = glows(tab)
  expect after[0] < before[0] - 30
  expect (after[1] - before[1]).abs() < 10 and (after[2] - before[2]).abs() < 10
}

test "the wedge on the ground points where the fan is held" {
  tab = start_night(is_calm: true)
  camera = camera_of(tab)
  (east, west) = (Point { x: 11.0, y: 0.5 }, Point { x: -11.0, y: 0.5 })
  wait(4500ms)
  tab.key_down("space")
  wait(1s)
  expect color_at(tab, camera.on_ground(orchards[0], west)).r
    > color_at(tab, camera.on_ground(orchards[0], east)).r + 30
}

// At 18 s into Pink Bud every tree is below −2°, and at 63 s into Petal Fall no living one is.
test "the frost on the ground, the blue blossoms and the gauges follow a spring's frost points" {
  set_time_limit(6m)
  (done, seconds, freezing) = each((0, 18, "8"), (2, 63, "40"))
  spring = spring_after(done, orchards[0])
  tab = open_spring()
  save_spring(tab, "Home Hollow", spring)
  tab.click("Start the night")
  wait(1s * seconds - 500ms)
  tab.resize(1280, 800)
  wait(500ms)
  var night = spring.dusk(orchards[0])
  for _ in 0..20 * seconds { night.advance(false) }
  expect text_of(tab, "#freezing") == freezing and text_of(tab, "#advice").starts_with("Frost in")
  expect text_of(tab, "#forecast .mark") == if done == 0 { "−1°|−3°" } else { "1°|−1°" }
  frost_point = night.weather.frost_point
  (bar, fill) = (tab.bounding_box(css(".warmth .bar")), tab.bounding_box(css(".warmth .bar span")))
  full = if done == 0 { 7e6 } else { 6e6 }
  expect (fill.width / bar.width).is_near(F64(night.warm_layer() - frost_point) / full, 0.005)

  // The ground is read northwest of each tree, where no crown hides it, if it's clearly on one side
  // of the frost point.
  var frosted = List<Bool>()
  for i, tree in night.trees {
    cell = grid.plots[i].cell
    spot = Point { x: F64(cell.x), y: F64(cell.y) }
    if tree.blossoms() >= 20 {
      expect (count_in_crown(tab, orchards[0], spot, is_icy) > 0) == tree.is_freezing()
    }

    margin = night.columns[grid.Cell { x: cell.x - 1, y: cell.y - 1 }.index()].low - frost_point
    if margin.abs() < 150_000 or cell.x.abs() < 3 { continue }
    gap = Point { x: spot.x - 1.0, y: spot.y - 1.0 }
    ground = color_at(tab, camera_of(tab).on_ground(orchards[0], gap))
    expect (ground.g > 145) == (margin < 0)
    frosted.push(margin < 0)
  }

  expect frosted.has(true) and (done == 2 or frosted.has(false))
}
