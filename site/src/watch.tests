import test_tabs { BrowserTab, css, wait }
import ./helpers { night_after, open_spring, save_spring, spring_after, start_night, text_of }
import ./rules/orchard { orchards }

with test_tabs

fn fill_of(tab: BrowserTab, gauge: Str) -> F64 {
  tab.bounding_box(css("{gauge} .bar span")).width / tab.bounding_box(css("{gauge} .bar")).width
}

test "the gauges, the forecast and the advice follow the night" {
  set_time_limit(2m)
  tab = start_night("Dry Creek")
  expect text_of(tab, "#advice") == "No frost near. Let the fan turn, and save the warmth."
  expect text_of(tab, "#forecast figcaption") == "Forecast: down to −3.0°, colder in hollows"
  expect text_of(tab, "#forecast .mark") == "0°|−2°"
  expect tab.attribute(css("#forecast polyline"), "points")?.contains(" 180,1.60 360,2.90 ") == true

  wait(18s)
  night = night_after(orchards[2], [(18, false)])
  alive = night.trees.sum(tree => tree.blossoms())
  freezing = night.trees.count(tree => tree.readings[360] < -2_000_000 and tree.blossoms() > 0)
  warmth = night.columns.sum(column => column.high) / 625
  expect 0 < alive < 2400 and freezing > 0
  expect text_of(tab, "#clock, #blossoms, #warm-layer, #freezing")
    == "12:00 am|{alive.with_commas()}|{words.degrees(warmth)}|{freezing}"
  expect fill_of(tab, ".blossoms").is_near(F64(alive) / 2400.0, 0.005)
  expect fill_of(tab, ".warmth").is_near((F64(warmth) / 1e6 + 2.0) / 8.0, 0.005)
  expect fill_of(tab, ".freezing").is_near(F64(freezing) / 60.0, 0.005)
  expect text_of(tab, "#advice").starts_with("Frost in the ")

  (plot, dot) = (tab.bounding_box(css("#forecast .plot")), tab.bounding_box(css("#forecast .dot")))
  expect (dot.x + dot.width / 2.0).is_near(plot.x + plot.width / 4.0, 1.0)

  // By now the fan has come round to the creek, in the southwest.
  wait(3750ms)
  tab.key_down("space")
  wait(250ms)
  expect text_of(tab, "#advice") == "Warm air is coming down on the blossoms."
}

test "a hold that has warmed the trees ahead is told of the frost to one side" {
  set_time_limit(2m)
  tab = start_night("Dry Creek")
  wait(27750ms)
  expect text_of(tab, "#advice") == "Frost in the southwest! Hold as the fan comes round to it."
  tab.set_frame_rate(20)
  tab.key_down("space")
  wait(350ms)
  expect text_of(tab, "#advice") == "The frost is off to one side. Let go, and aim at it."
}

// The words and the color of the box that a screen reader follows.
fn advice_on(tab: BrowserTab) -> (Text, Text) {
  (text_of(tab, "#advice[role=status]"), tab.attribute(css("#advice"), "class") else "")
}

fn frost_in(way: Str) -> (Text, Text) {
  ("Frost in the {way}! Hold as the fan comes round to it.", "urgent")
}

fn frost_near(way: Str) -> (Text, Text) { ("Frost is close in the {way}. Get ready.", "") }

// At 20 frames a second, each frame is one tick.
fn expect_change(tab: BrowserTab, after: Duration, from: (Text, Text), to: (Text, Text)) {
  tab.set_frame_rate(20)
  wait(after - 50ms)
  expect advice_on(tab) == from
  wait(50ms)
  expect advice_on(tab) == to
}

// The first frames are five ticks long, and the messages still keep to their own ticks.
test "each message stays on the screen for two seconds" {
  set_time_limit(3m)
  tab = start_night("Black Frost", is_calm: true)
  wait(32500ms)
  expect_change(tab, 450ms, frost_in("east"), frost_in("northwest"))
  expect_change(tab, 2s, frost_in("northwest"), frost_in("east"))
  wait(100ms)
  expect advice_on(tab) == frost_in("east")
  expect_change(tab, 1900ms, frost_in("east"), frost_in("northeast"))
}

test "a hold's advice comes at once, and letting go starts a fresh two seconds" {
  set_time_limit(3m)
  tab = start_night("Black Frost", is_calm: true)
  warming = (Text("Warm air is coming down on the blossoms."), Text("warm"))
  not_needed = (Text("Nothing needs warming this way. Let go."), Text(""))
  wait(35s)
  tab.key_down("space")
  expect_change(tab, 50ms, frost_in("east"), warming)
  expect_change(tab, 250ms, warming, not_needed)
  wait(700ms)
  tab.key_up("space")
  expect_change(tab, 50ms, not_needed, frost_in("northeast"))
  expect_change(tab, 2s, frost_in("northeast"), frost_in("south"))
}

test "a pause doesn't use up a message's two seconds" {
  set_time_limit(3m)
  tab = start_night("Black Frost", is_calm: true)
  wait(31250ms)
  tab.click("Pause")
  wait(10s)
  tab.click("Resume")
  wait(1500ms)
  expect advice_on(tab) == frost_in("east")
  wait(250ms)
  expect advice_on(tab) == frost_in("northwest")
}

test "a night that's started over starts its advice afresh" {
  set_time_limit(3m)
  tab = start_night("Black Frost", is_calm: true)
  no_frost = (Text("No frost near. Let the fan turn, and save the warmth."), Text(""))
  wait(31250ms)
  tab.click("Pause")
  tab.click("Start this night over")
  expect advice_on(tab) == no_frost
  wait(8500ms)
  expect_change(tab, 200ms, no_frost, frost_near("northwest"))
}

// From 17.15 s, the frost is closest in the west.
test "a spring's messages stay up too, but a frost and its color never wait" {
  set_time_limit(3m)
  tab = open_spring("Black Frost")
  save_spring(tab, "Black Frost", spring_after(1, orchards[4]))
  tab.click("Start the night")
  wait(16500ms)
  expect_change(tab, 50ms, frost_near("west"), frost_near("northwest"))
  wait(1450ms)
  expect advice_on(tab) == frost_near("northwest")
  expect_change(tab, 550ms, frost_near("northwest"), frost_near("west"))
  expect_change(tab, 700ms, frost_near("west"), frost_in("west"))
  expect text_of(tab, "#freezing") == "1"
}

test "the blossom gauge has a mark at each goal's share of 2,400, on a phone too" {
  (width, height) = each((360, 740), (1366, 650))
  tab = start_night("Black Frost")
  tab.resize(width, height)
  (bar, marks) = (tab.bounding_box(css(".blossoms .bar")), tab.bounding_boxes(css(".bar .goal")))
  expect marks.size == 3
  for i, goal in [1350.0, 1650.0, 1875.0] {
    expect marks[i].overlaps(bar)
    expect (marks[i].x + marks[i].width / 2.0).is_near(bar.x + bar.width * goal / 2400.0, 0.5)
  }
}
