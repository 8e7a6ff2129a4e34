import test_tabs { BrowserTab, css, wait }
import ./helpers {
  at_full_bloom, is_box_inside, next_sunrise, night_after, open_spring, play_night, save_spring,
  spring_after, start_night, text_of,
}
import ./rules/grid
import ./rules/night { Night }
import ./rules/orchard { orchards }
import ./words

with test_tabs

// These work each figure out again from the trees' readings, and not from the harvest.
fn lows(night: Night) -> List<Int> { night.trees.map(tree => tree.readings.min() else 0) }

fn low_ticks(night: Night) -> List<Int> {
  night.trees.map(tree => tree.readings.find(tree.readings.min() else 0) else 0)
}

fn peaches(night: Night) -> List<Int> {
  night.trees.map(tree => {
    frost = tree.readings.sum(reading => max(-2_000_000 - reading, 0))
    max(40 - frost / 9_000_000, 0)
  })
}

fn check_maps(tab: BrowserTab, night: Night) {
  expect tab.texts(css("#harvest-map .count")) == peaches(night).map(it => "{it}")
  expect tab.texts(css("#cold-map .temperature")) == lows(night).map(it => words.tenths(it))
  expect tab.texts(css("#cold-map .time")) == low_ticks(night).map(it => words.hour_and_minute(it))
  expect text_of(tab, "#peaches") == "{peaches(night).sum().with_commas()} peaches"

  // The coldest tree is picked out first, and picking a tree on one map picks it on both.
  expect text_of(tab, ".chosen .temperature") == words.tenths(lows(night).min() else 0)
  tab.click(css("#cold-map .tree:nth-of-type(7)"))
  expect tab.attribute(css("#harvest-map .chosen"), "transform") == "translate(-8 -6)"
  radius = number_in(tab, "#harvest-map .chosen .peach", "r")
  expect (40.0 * (radius / 0.92).powi(2)).is_near(F64(peaches(night)[6]), 0.01)
}

// Each tree's marker is over its own cell with north at the top, and the land under it is darker
// than the land under any tree that stands half a meter higher.
fn check_land(tab: BrowserTab, map: Str, night: Night) {
  box = tab.bounding_box(css("{map} canvas"))
  markers = tab.bounding_boxes(css("{map} .tree circle:first-of-type"))
  expect markers.size == 60
  var samples = List<(Int, Int)>()
  for i, marker in markers {
    cell = grid.plots[i].cell
    (x, y) = (marker.x + marker.width / 2.0 - box.x, marker.y + marker.height / 2.0 - box.y)
    expect x.is_near(box.width * F64(cell.x + 12) / 24.0, 1.0)
    expect y.is_near(box.height * F64(cell.y + 12) / 24.0, 1.0)

    // The darkest of four points isn't on a contour line.
    shades = [(-2.0, 0.0), (2.0, 0.0), (0.0, -2.0), (0.0, 2.0)].map(
      ((dx, dy)) => Int(tab.color_at(css("{map} canvas"), x + dx, y + dy).b)
    )
    samples.push((night.columns[cell.index()].ground, shades.min() else 0))
  }

  for (ground, shade) in samples {
    expect samples.all(((other, its_shade)) => other < ground + 500 or its_shade > shade)
  }
}

// Each peach's area is its tree's crop. Every tree froze on this night, so each is a shade of blue,
// which has less green in it the colder the tree got.
fn check_markers(tab: BrowserTab, night: Night) {
  var greens = List<Int>()
  for i, crop in peaches(night) {
    tree = ".tree:nth-of-type({i + 1})"
    radius = number_in(tab, "#harvest-map {tree} .peach", "r")
    expect (40.0 * (radius / 0.92).powi(2)).is_near(F64(crop), 0.01)
    fill = (tab.attribute(css("#cold-map {tree} circle"), "fill") else "").words().list()
    expect fill[2] == "255)"
    greens.push(fill[1].to_int() else panic("a color is three numbers"))
  }

  coldest = lows(night)
  by_cold = List.filled_by(60, i => i).sorted_by(i => coldest[i]).map(i => greens[i])
  expect by_cold == by_cold.sorted() and by_cold[0] + 50 < by_cold[59]
}

fn number_in(tab: BrowserTab, selector: Str, name: Str) -> F64 {
  tab.attribute(css(selector), name)?.to_float() else panic("{selector} has no {name}")
}

fn check_line(tab: BrowserTab, selector: Str, readings: [Int]) {
  points = (tab.attribute(css(selector), "points") else "").words().list()
  expect points.size == 1441
  for tick, point in points {
    (x, y) = point.cut(',')
    expect x == "{tick}" and (y?.to_float() else 99.0).is_near(-F64(readings[tick]) / 1e6, 0.006)
  }
}

fn check_diary(tab: BrowserTab, night: Night, alone: Night) {
  tab.type("Tree", "Tree E1")
  expect tab.attribute(css("#cold-map .chosen"), "transform") == "translate(-9 3)"
  (low, tick) = (lows(night)[35], low_ticks(night)[35])
  expect text_of(tab, "#tree-story")
    == "{peaches(night)[35]} peaches. It was coldest at {words.clock(tick)}, at {words.degrees(low)}."
  check_line(tab, "polyline.actual", night.trees[35].readings)
  check_line(tab, "polyline.alone", alone.trees[35].readings)
  expect (number_in(tab, "rect.held", "x"), number_in(tab, "rect.held", "width")) == (440.0, 40.0)

  (plot, dot) = (tab.bounding_box(css("#diary .plot")), tab.bounding_box(css("#diary .dot")))
  expect (dot.x + dot.width / 2.0).is_near(plot.x + plot.width * F64(tick) / 1440.0, 1.0)
  expect (dot.y + dot.height / 2.0).is_near(
    plot.y + plot.height * (5.5 - F64(low) / 1e6) / 11.5,
    1.0,
  )
}

fn rows_of(tab: BrowserTab) -> List<Text> {
  tab.texts(css(".ledger td")).chunks(4).map(cells => cells.join("|"))
}

fn check_ledger(tab: BrowserTab, night: Night) {
  tab.click("Every tree")
  (crops, coldest, ticks) = (peaches(night), lows(night), low_ticks(night))
  rows = List.filled_by(
    60,
    i => "{grid.plots[i].name}|{crops[i]}|{words.degrees(coldest[i])}|{words.clock(ticks[i])}",
  )
  expect rows_of(tab) == rows

  // Sorting moves whole rows, and goes by the figures and not by their text.
  for (heading, figures) in [("Peaches", crops), ("Coldest", coldest), ("When", ticks)] {
    tab.click(heading)
    sorted = rows_of(tab)
    expect sorted.sorted() == rows.sorted()
    expect sorted.filter_map(row => rows.find(row)).map(i => figures[i]) == figures.sorted()
  }
}

// A whole night is slow to play, so one night serves for every part of the report.
test "the report shows what happened to every tree" {
  set_time_limit(4m)
  tab = start_night("Dry Creek")
  wait(22s)
  tab.key_down("space")
  wait(2s)
  tab.key_up("space")
  wait(53s)
  night = night_after(orchards[2], [(22, false), (2, true), (48, false)])
  check_maps(tab, night)
  check_markers(tab, night)
  for map in ["#harvest-map", "#cold-map"] { check_land(tab, map, night) }
  check_diary(tab, night, night_after(orchards[2], [(72, false)]))
  check_ledger(tab, night)
}

fn check_maps_and_chart_fit(tab: BrowserTab, frost_point: Int = -2) {
  tab.resize(1366, 650)
  expect tab.bounding_box(css(".report")).height == 650.0
  for part in [
    ".report > header", "[role=tablist]", "#harvest-map", "#cold-map", "#diary", "#diary .hours",
  ] {
    expect is_box_inside(tab, part, ".report")
  }

  // Each temperature is written beside its own level, on a chart from 7.5° above the frost point to
  // 4° below it.
  levels = [frost_point + 2, frost_point, frost_point - 2]
  expect tab.texts(css("#diary .mark")) == levels.map(it => "{it}°".replace("-", "−"))
  plot = tab.bounding_box(css("#diary .plot"))
  for i, mark in tab.bounding_boxes(css("#diary .mark")) {
    expect (mark.y + mark.height / 2.0).is_near(
      plot.y + plot.height * (5.5 + 2.0 * F64(i)) / 11.5,
      1.0,
    )
  }
}

// A1 is at the top of each map, and G6 at the bottom.
fn check_taps(tab: BrowserTab, width: Int, height: Int) {
  tab.resize(width, height)
  for map in ["#harvest-map", "#cold-map"] {
    for (tree, turn) in [(0, -2000.0), (59, 2000.0)] {
      tab.scroll_by(css(".report"), 0.0, turn)
      tab.tap(css("{map} .tree:nth-of-type({tree + 1})"))
      expect tab.value("Tree") == "{tree}"
      expect is_box_inside(tab, "#diary", ".report")
        and is_box_inside(tab, "#diary .hours", ".report")
      expect tab.bounding_boxes(css("#diary .mark")).all(mark => mark.x + mark.width <= F64(width))
    }
  }
}

fn check_ledger_fits(tab: BrowserTab, survivors: Str = "Peaches") {
  tab.resize(360, 740)
  tab.click("Every tree")
  expect tab.texts(css(".ledger th")) == ["Tree", survivors, "Coldest", "When"]

  // Sorting adds an arrow to a heading, and brings other figures to the top.
  for column in 1..=4 {
    tab.click(css(".ledger th:nth-child({column}) button"))
    expect is_box_inside(tab, ".ledger th:nth-child({column})", ".report")
    expect not tab.overflows_horizontally(css(".ledger th:nth-child({column}) button > span"))
    expect not tab.overflows_horizontally(css(".ledger [aria-rowindex='2'] td:nth-child({column})"))
    expect ["html", ".report", ".ledger > div"].all(box => not tab.overflows_horizontally(css(box)))
  }
}

// Trees that are warmed through the second frost were coldest at twelve something, which is the
// longest time to write.
test "the report fits a small screen" {
  set_time_limit(4m)
  tab = start_night("Dry Creek", is_calm: true)
  wait(42s)
  tab.key_down("space")
  wait(31s)
  tab.key_up("space")
  wait(5s)
  check_maps_and_chart_fit(tab)
  for (width, height) in [(360, 740), (360, 640), (844, 390)] { check_taps(tab, width, height) }
  check_ledger_fits(tab)
  expect tab.texts(css(".ledger td"))[3].starts_with("12:")
}

fn check_coldest_map(tab: BrowserTab, night: Night, frost_point: Int) {
  expect tab.texts(css("#cold-map .temperature")) == lows(night).map(it => words.tenths(it))
  expect tab.texts(css("#cold-map .time")) == low_ticks(night).map(it => words.hour_and_minute(it))
  pink = `#cold-map .tree:has(circle[fill="rgb(255 171 201)"]) .temperature`
  expect tab.texts(css(pink))
    == lows(night).filter(it => it >= frost_point).map(it => words.tenths(it))
}

fn mentions_peaches(tab: BrowserTab) -> Bool {
  shown = tab.screen().lower_ascii()
  shown.contains("peach") or shown.contains("harvest") or tab.count(css(".peach, .score")) > 0
}

test "a spring's first two sunrises report blossoms, and have no peaches" {
  set_time_limit(8m)
  tab = open_spring()
  for done, (left, lost, frost) in [("1,870", "530", -3), ("1,796", "74", -2)] {
    play_night(tab)
    night = next_sunrise(spring_after(done, orchards[0]), orchards[0])
    expect tab.texts(css(".panel p")) == [
      "{left} blossoms left",
      "That's just what the fan would have saved by itself.",
      "{lost} were lost in {["Pink Bud", "Full Bloom"][done]}, night {done + 1} of 3.",
    ]
    expect text_of(tab, ".panel button") == "Next night" and not mentions_peaches(tab)
    expect tab.texts(css("#harvest-map .count")) == night.trees.map(tree => "{tree.blossoms()}")
    check_coldest_map(tab, night, frost * 1_000_000)
    tab.type("Tree", "Tree B5")
    expect text_of(tab, "#tree-story").starts_with("40 blossoms left, and 0 lost tonight.")
    tab.type("Tree", "Tree E8")
    expect text_of(tab, "#tree-story")
      .starts_with("0 blossoms left, and {[40, 0][done]} lost tonight.")
    check_taps(tab, 360, 740)
    check_ledger_fits(tab, survivors: "Blossoms")
    expect not mentions_peaches(tab) and tab.stored(:local, "records") is none
    tab.click("Next night")
  }
}

fn is_chosen_tree_pink(tab: BrowserTab) -> Bool {
  tab.attribute(css("#cold-map .chosen circle"), "fill") == "rgb(255 171 201)"
}

test "the third sunrise has the peaches, beside the cold of whichever night is picked" {
  set_time_limit(6m)
  tab = open_spring()
  save_spring(tab, "Home Hollow", spring_after(2, orchards[0]))
  tab.store(:local, "records", `{"best":{"Home Hollow":2132,"Home Hollow, whole spring":1600}}`)
  play_night(tab)
  expect tab.texts(css(".panel p")) == [
    "1,520 peaches",
    "That's just what the fan would have saved by itself.",
    "230 more would earn the next star.",
    "Your best spring here is 1,600.",
  ]
  expect tab.attribute(css(".score .stars"), "aria-label") == "0 of 3 stars"
  expect text_of(tab, "#shown-night [aria-pressed=true]") == "Petal Fall" and mentions_peaches(tab)
  expect ["#shown-night", "#harvest-map"].all(part => is_box_inside(tab, part, ".report"))
    and not tab.overflows_horizontally(css(".report"))
  check_taps(tab, 360, 740)

  tab.type("Tree", "Tree B1")
  expect text_of(tab, "#tree-story") == "37 peaches. It was coldest at 5:51 am, at −1.4°."
  expect not is_chosen_tree_pink(tab)
  tab.click("Pink Bud")
  expect text_of(tab, "#tree-story") == "37 peaches. It was coldest at 1:11 am, at −2.9°."
  expect is_chosen_tree_pink(tab)

  nights = [0, 1, 2].map(done => next_sunrise(spring_after(done, orchards[0]), orchards[0]))
  for i, (title, frost) in [("Pink Bud", -3), ("Full Bloom", -2), ("Petal Fall", -1)] {
    tab.click(title)
    check_maps_and_chart_fit(tab, frost_point: frost)
    expect number_in(tab, "#diary .frost", "y") == F64(-frost)
    expect tab.texts(css("#harvest-map .count")) == nights[2].trees.map(it => "{it.blossoms()}")
    check_coldest_map(tab, nights[i], frost * 1_000_000)
  }

  tab.click("Every tree")
  expect rows_of(tab)[6] == "B1|37|−1.4°|5:51 am"
  tab.click("Pink Bud")
  expect rows_of(tab)[6] == "B1|37|−2.9°|1:11 am"
  check_ledger_fits(tab)
}

test "a spring outlasts reloads, and its last report has the nights from before them" {
  set_time_limit(12m)
  tab = open_spring("Twin Bowls")
  play_night(tab, is_in_rhythm: true)
  tab.reload()
  expect text_of(tab, ".tonight") == at_full_bloom("2,265")
  tab.click("Start the night")
  wait(65s)
  tab.reload()
  expect text_of(tab, ".tonight") == at_full_bloom("2,265")
  play_night(tab, is_in_rhythm: true)
  expect text_of(tab, "#blossoms-left") == "2,149 blossoms left"
  tab.click("Next night")
  play_night(tab, is_in_rhythm: true)
  expect text_of(tab, "#peaches") == "1,850 peaches"
  expect tab.is_visible("That's 629 more than the fan would have saved by itself.")

  tab.click("Pink Bud")
  tab.type("Tree", "Tree D2")
  expect text_of(tab, "#tree-story") == "30 peaches. It was coldest at 11:54 pm, at −3.5°."
  expect tab.count(css("rect.held")) == 15 and number_in(tab, "rect.held[x='270']", "width") == 20.0
  (start, tree) = (spring_after(0, orchards[1]), tab.value("Tree").to_int() else panic("a place"))
  played = next_sunrise(start, orchards[1], is_in_rhythm: true)
  check_line(tab, "polyline.actual", played.trees[tree].readings)
  check_line(tab, "polyline.alone", next_sunrise(start, orchards[1]).trees[tree].readings)
}

test "each night's chart has its own holds, and the fan by itself was never held all spring" {
  set_time_limit(6m)
  tab = open_spring("Twin Bowls")
  var spring = spring_after(1, orchards[1], is_in_rhythm: true)
  spring.finish(next_sunrise(spring, orchards[1]))
  save_spring(tab, "Twin Bowls", spring)
  play_night(tab)
  gain = next_sunrise(spring, orchards[1]).blossoms() - (1850 - 629)
  expect tab.is_visible("That's {gain} more than the fan would have saved by itself.")
  for (title, holds) in [("Pink Bud", 15), ("Full Bloom", 0), ("Petal Fall", 0)] {
    tab.click(title)
    expect tab.count(css("rect.held")) == holds
  }
}

test "the night and the tree that are picked outlast a look at the orchard" {
  set_time_limit(10m)
  tab = open_spring("Dry Creek")
  for _ in 0..2 {
    play_night(tab)
    tab.click("Next night")
  }

  play_night(tab)
  expect text_of(tab, "#peaches") == "1,381 peaches"
  tab.type("Tree", "Tree C4")
  expect text_of(tab, "#tree-story") == "37 peaches. It was coldest at 5:52 am, at −1.4°."
  tab.click("Full Bloom")
  in_full_bloom = "37 peaches. It was coldest at 5:11 am, at −2.1°."
  expect text_of(tab, "#tree-story") == in_full_bloom

  tab.click("The orchard")
  expect tab.count(css("#shown-night")) == 0
  tab.click("Maps")
  expect text_of(tab, "#shown-night [aria-pressed=true]") == "Full Bloom"
  expect text_of(tab, "#diary option:checked, #tree-story") == "Tree C4|{in_full_bloom}"
  expect text_of(tab, "#cold-map h2") == "The coldest moment of Full Bloom"
}
