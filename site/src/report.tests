import test_tabs { BrowserTab, css, wait }
import ./helpers { replay, start_night, text_of }
import ./rules/night { Night }
import ./rules/orchard { orchards }
import ./words

with test_tabs

// These work each figure out again from the trees' readings, and not from the harvest.
fn lows(night: Night) -> List<Int> { night.trees.map(tree => tree.readings.min() else 0) }

fn low_ticks(night: Night) -> List<Int> {
  night.trees.map(tree => tree.readings.find(tree.readings.min() else 0) else 0)
}

fn peaches(night: Night) -> List<Int> {
  night.trees.map(tree => {
    frost = tree.readings.sum(reading => max(-2_000_000 - reading, 0))
    max(40 - frost / 9_000_000, 0)
  })
}

fn check_maps(tab: BrowserTab, night: Night) {
  expect tab.texts(css("#harvest-map .count")) == peaches(night).map(it => "{it}")
  expect tab.texts(css("#cold-map .temperature")) == lows(night).map(it => words.tenths(it))
  expect tab.texts(css("#cold-map .time")) == low_ticks(night).map(it => words.hour_and_minute(it))
  expect text_of(tab, "#peaches") == "{peaches(night).sum().with_commas()} peaches"

  // The coldest tree is picked out first, and picking a tree on one map picks it on both.
  expect text_of(tab, ".chosen .temperature") == words.tenths(lows(night).min() else 0)
  tab.click(css("#cold-map .tree:nth-of-type(7)"))
  expect tab.attribute(css("#harvest-map .chosen"), "transform") == "translate(-8 -6)"
  radius = tab.attribute(css("#harvest-map .chosen .peach"), "r")?.to_float() else 0.0
  expect (40.0 * (radius / 0.92).powi(2)).is_near(F64(peaches(night)[6]), 0.01)
}

// A whole night is slow to play, so one night serves for every part of the report.
test "the report shows what happened to every tree" {
  set_time_limit(4m)
  tab = start_night("Dry Creek")
  wait(20s)
  tab.key_down("space")
  wait(2s)
  tab.key_up("space")
  wait(55s)
  night = replay(orchards[2], [(20, false), (2, true), (50, false)])
  check_maps(tab, night)
}
