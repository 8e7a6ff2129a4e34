import test_tabs { BrowserTab, TestColor, wait }
import ../helpers {
  camera_of, color_at, count_in_crown, is_peach, next_sunrise, night_after, open_spring,
  save_spring, spring_after, start_night,
}
import ../rules/grid
import ../rules/night { Night }
import ../rules/orchard { orchards }

// Where each of a tree's buds is in its picture, in cells.
fn buds_of(tree: Int) -> List<Point> {
  look = Look {
    seed: tree,
    growth: :full_bloom,
    alive: 0,
    chill: 0.0,
    daylight: 0.0,
    ripeness: 0.0,
    scale: 1.0,
    density: 1.0,
  }

  List.filled_by(blossoms_per_tree, i => look.bud(i))
}

fn distance(a: Point, b: Point) -> F64 { (a.x - b.x).hypot(a.y - b.y) }

test "each of a tree's forty buds has a place of its own, inside the tree's picture" {
  places = buds_of(each(0..60))
  for i, place in places {
    expect places[..i].all(other => distance(place, other) > 0.05)
    expect 0.1 < place.x < 2.0 * room.0 - 0.1 and 0.1 < place.y < room.1
  }
}

// Reads the middle of each bud, which should show something just if the bud is alive. That leaves
// out the buds behind the tower's mast, and any dead bud that a living one overlaps.
fn check_buds(
  tab: BrowserTab,
  night: Night,
  is_shown: fn(TestColor) -> Bool,
  dead_buds: Int = 500,
) {
  camera = camera_of(tab)
  var dead_buds_seen = 0
  for tree, plot in grid.plots {
    foot = camera.on_ground(night.orchard, Point { x: F64(plot.cell.x), y: F64(plot.cell.y) })
    (places, alive) = (buds_of(tree), night.trees[tree].blossoms())
    var shown = List<Int>(), living = List<Int>()
    for i, place in places {
      if plot.name == "B5" and (place.x - room.0).abs() < 0.17 { continue }
      if i < alive {
        living.push(i)
      } else {
        if places[..alive].any(other => distance(place, other) < 0.12) { continue }
        dead_buds_seen += 1
      }

      x = foot.x + (place.x - room.0) * camera.scale
      y = foot.y + (place.y - room.1) * camera.scale
      if is_shown(color_at(tab, Point { x, y })) { shown.push(i) }
    }

    expect (plot.name, shown) == (plot.name, living)
  }

  expect dead_buds_seen > dead_buds
}

// A blossom is pink or blue, and a dead bud is brown.
fn is_blossom(color: TestColor) -> Bool { color.b > 140 }

test "the canvas shows each living blossom, and then one peach for each" with test_tabs {
  set_time_limit(6m)
  tab = start_night(is_calm: true)
  wait(70s)

  // A bud is only a few pixels across, so the last frames are drawn more finely.
  tab.resize(1280, 800, pixel_ratio: 2.0)
  wait(1s)
  check_buds(tab, night_after(orchards[0], [(71, false)]), color => is_blossom(color))
  wait(7s)
  check_buds(tab, night_after(orchards[0], [(72, false)]), color => is_peach(color))
}

// This tree is on Home Hollow's knoll, and has all its blossoms until Petal Fall.
fn on_the_knoll(tab: BrowserTab, passes: fn(TestColor) -> Bool) -> Int {
  count_in_crown(tab, orchards[0], Point { x: -5.0, y: -3.0 }, color => passes(color))
}

fn is_leaf(color: TestColor) -> Bool { color.g > color.r + 35 and color.g > color.b + 30 }

test "the trees have tight buds, then open blossoms, then pale ones among leaves" with test_tabs {
  set_time_limit(3m)
  tab = open_spring()
  tab.resize(1280, 800, pixel_ratio: 2.0)
  var covers = List<Int>(), pale = List<Int>(), leaves = List<Int>()
  for done in 0..3 {
    save_spring(tab, "Home Hollow", spring_after(done, orchards[0]))
    wait(500ms)
    covers.push(on_the_knoll(tab, color => color.r > 200))
    pale.push(on_the_knoll(tab, color => color.r > 200 and color.g > 190))
    leaves.push(on_the_knoll(tab, color => is_leaf(color)))
  }

  expect 0 < covers[0] < covers[1]
  expect pale[0] == 0 and pale[1] < covers[1] / 2 and pale[2] > covers[2] * 3 / 4
  expect leaves[..2] == [0, 0] and leaves[2] > 0
}

test "a spring's survivors stay blossoms until the third sunrise, and then are peaches"
    with test_tabs {
  set_time_limit(10m)
  done = each(0..3)
  spring = spring_after(done, orchards[0])
  tab = open_spring()
  save_spring(tab, "Home Hollow", spring)
  tab.click("Start the night")
  wait(77s)
  tab.resize(1280, 800, pixel_ratio: 2.0)
  wait(500ms)

  night = next_sunrise(spring, orchards[0])
  check_buds(
    tab,
    night,
    color => if done < 2 { is_blossom(color) } else { is_peach(color) },
    dead_buds: 400,
  )
  expect (on_the_knoll(tab, color => is_peach(color)) > 0) == (done == 2)
}
