import test_tabs { BrowserTab, css, wait }
import ./helpers { replay, start_night, text_of }
import ./rules/orchard { orchards }

with test_tabs

fn fill_of(tab: BrowserTab, gauge: Str) -> F64 {
  tab.bounding_box(css("{gauge} .bar span")).width / tab.bounding_box(css("{gauge} .bar")).width
}

test "the gauges, the forecast and the advice follow the night" {
  set_time_limit(2m)
  tab = start_night("Dry Creek")
  expect text_of(tab, "#advice") == "No frost near. Let the fan turn, and save the warmth."
  expect text_of(tab, "#forecast figcaption") == "Forecast: down to −3.0°, colder in hollows"
  expect text_of(tab, "#forecast .mark") == "0°|−2°"
  expect tab.attribute(css("#forecast polyline"), "points")?.contains(" 180,1.60 360,2.90 ") == true

  wait(18s)
  night = replay(orchards[2], [(18, false)])
  alive = night.trees.sum(tree => tree.blossoms())
  freezing = night.trees.count(tree => tree.readings[360] < -2_000_000 and tree.blossoms() > 0)
  warmth = night.columns.sum(column => column.high) / 625
  expect 0 < alive < 2400 and freezing > 0
  expect text_of(tab, "#clock, #blossoms, #warm-layer, #freezing")
    == "12:00 am|{alive.with_commas()}|{words.degrees(warmth)}|{freezing}"
  expect fill_of(tab, ".blossoms").is_near(F64(alive) / 2400.0, 0.005)
  expect fill_of(tab, ".warmth").is_near((F64(warmth) / 1e6 + 2.0) / 8.0, 0.005)
  expect fill_of(tab, ".freezing").is_near(F64(freezing) / 60.0, 0.005)
  expect text_of(tab, "#advice").starts_with("Frost in the ")

  (plot, dot) = (tab.bounding_box(css("#forecast .plot")), tab.bounding_box(css("#forecast .dot")))
  expect (dot.x + dot.width / 2.0).is_near(plot.x + plot.width / 4.0, 1.0)

  // By now the fan has come round to the creek, in the southwest.
  wait(3750ms)
  tab.key_down("space")
  wait(250ms)
  expect text_of(tab, "#advice") == "Warm air is coming down on the blossoms."
}

test "a hold that has warmed the trees ahead is told of the frost to one side" {
  set_time_limit(2m)
  tab = start_night("Dry Creek")
  wait(27750ms)
  expect text_of(tab, "#advice") == "Frost in the southwest! Hold as the fan comes round to it."
  tab.set_frame_rate(20)
  tab.key_down("space")
  wait(350ms)
  expect text_of(tab, "#advice") == "The frost is off to one side. Let go, and aim at it."
}

test "the blossom gauge has a mark at each goal's share of 2,400, on a phone too" {
  (width, height) = each((360, 740), (1366, 650))
  tab = start_night("Black Frost")
  tab.resize(width, height)
  (bar, marks) = (tab.bounding_box(css(".blossoms .bar")), tab.bounding_boxes(css(".bar .goal")))
  expect marks.size == 3
  for i, goal in [1350.0, 1650.0, 1875.0] {
    expect marks[i].overlaps(bar)
    expect (marks[i].x + marks[i].width / 2.0).is_near(bar.x + bar.width * goal / 2400.0, 0.5)
  }
}
