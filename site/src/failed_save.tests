// The notice that nothing could be saved.
import test_tabs { BrowserTab, css, wait }
import ./helpers {
  chosen_orchard, expect_boxes_clear, expect_in_view, open_page, phone, play_night, text_of,
}

with test_tabs

const notice = "[role=alert]"

const night_parts: List<Text> = [
  "#advice", ".gauges", "#hold", "[aria-label=Pause]", "[aria-label=Sound]",
]

// A tap can go through a notice, so its box is compared too.
fn expect_clear_of_notice(tab: BrowserTab, parts: [Text]) {
  expect tab.has_text(css(notice), "Your changes couldn't be saved on this device.")
  expect_boxes_clear(tab, "{notice}, {parts.join(", ")}")
  expect_in_view(tab, ["{notice} button"])
}

test "the notice that nothing could be saved stays, and covers none of a phone's buttons" {
  set_time_limit(10m)
  tab = open_page(size: phone, has_touch: true)
  tab.tap("Whole spring")
  tab.set_storage_full(true)
  play_night(tab)
  expect text_of(tab, "#blossoms-left") == "1,870 blossoms left"
  expect_clear_of_notice(tab, [".panel button"])
  tab.tap("Next night")
  expect_clear_of_notice(tab, ["#start"])
  tab.tap("Start the night")
  wait(25s)
  expect_clear_of_notice(tab, night_parts)
  tab.tap("Dismiss")
  expect not tab.is_visible(css(notice))

  // The keys still work, though the focus was on Dismiss.
  tab.press("p")
  tab.tap("Resume")
  wait(53s)
  tab.tap("Next night")
  play_night(tab)
  expect text_of(tab, "#peaches") == "1,520 peaches"
}

fn expect_clear_on_every_screen(tab: BrowserTab, parts: [Text]) {
  for (width, height) in [(1280, 720), (844, 390), (375, 553), (360, 640), (360, 740)] {
    tab.resize(width, height)
    wait(250ms)
    expect_clear_of_notice(tab, parts)
  }
}

// Switching the sound is a save that can fail at any time.
test "a notice covers no button, gauge or advice, whenever it comes and on any screen" {
  set_time_limit(6m)
  tab = open_page(size: phone, has_touch: each(true, false))
  tab.set_storage_full(true)
  tab.click("Sound")
  expect_clear_on_every_screen(tab, ["#scene", chosen_orchard, ".modes", ".buttons"])
  tab.click("Start the night")
  expect_clear_on_every_screen(tab, night_parts)

  // Of a run of failures to save one thing, only the first brings a notice, so this starts afresh.
  tab.reload()
  tab.click("Start the night")
  tab.click("Pause")
  tab.press("m")
  expect_clear_on_every_screen(tab, ["dialog > button"])
  tab.click("Resume")
  expect_clear_on_every_screen(tab, night_parts)
  tab.resize(320, 256)
  expect_clear_of_notice(tab, ["#advice", ".buttons"])
  tab.click("Dismiss")
  wait(78s)
  expect_clear_on_every_screen(tab, [".report", ".buttons"])
}
