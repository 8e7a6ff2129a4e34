import test_tabs { BrowserTab, css, open_tab, wait }
import ./helpers { choose_orchard, night_after, start_night, text_of }
import ./rules/orchard { orchards }
import ./words

with test_tabs

fn is_blowing(tab: BrowserTab) -> Bool { tab.attribute(css("#hold"), "aria-pressed") == "true" }

test "each way of holding spends the warm layer just as the rules say" {
  set_time_limit(2m)
  way = each("space", "enter", "#scene", "#hold")
  tab = start_night()
  wait(2s)
  if way.starts_with("#") {
    tab.hover(css(way))
    tab.pointer_down()
  } else {
    tab.key_down(way)
  }

  wait(3s)
  expect is_blowing(tab)
  if way.starts_with("#") { tab.pointer_up() } else { tab.key_up(way) }
  wait(1s)
  expect not is_blowing(tab)
  expected = night_after(orchards[0], [(2, false), (3, true), (1, false)])
  expect text_of(tab, "#clock") == "10:40 pm"
  expect text_of(tab, "#warm-layer") == words.degrees(expected.warm_layer())
  expect text_of(tab, "#warm-layer")
    != words.degrees(night_after(orchards[0], [(6, false)]).warm_layer())
}

test "the fan is held until the last finger or key lets go" {
  tab = start_night()
  tab.finger_down(css("#scene"), 100.0, 100.0)
  tab.key_down("space")
  tab.finger_up()
  expect is_blowing(tab)
  tab.key_up("space")
  expect not is_blowing(tab)
}

test "the fan is held until the last of two fingers lifts" {
  tab = start_night()
  tab.finger_down(css("#scene"), 100.0, 100.0)
  tab.finger_down(css("#scene"), 300.0, 100.0, finger: 2)
  tab.finger_up()
  expect is_blowing(tab)
  tab.finger_up(finger: 2)
  expect not is_blowing(tab)
}

test "a touch that's canceled lets go of the fan, and the night goes on" {
  set_time_limit(2m)
  tab = start_night()
  tab.finger_down(css(each("#scene", "#hold")), 20.0, 20.0)
  expect is_blowing(tab)
  tab.cancel_touch()
  wait(3s)
  expect not is_blowing(tab) and text_of(tab, "#clock") == "10:20 pm"
}

test "a press that's dragged off the button still ends" {
  tab = start_night()
  tab.hover(css("#hold"))
  tab.pointer_down()
  tab.point_at(css("#clock"), 2.0, 2.0)
  expect is_blowing(tab)
  tab.pointer_up()
  expect not is_blowing(tab)
}

test "Space starts the night without holding the fan" {
  tab = open_tab("/")
  tab.press("space")
  expect tab.is_visible("Hold to blow") and not is_blowing(tab)
}

test "Space or a press on the orchard starts the night that was just chosen" {
  tab = open_tab("/")
  choose_orchard(tab, "Twin Bowls")
  if each(true, false) { tab.press("space") } else { tab.click(css("#scene")) }
  expect text_of(tab, "h1, #clock") == "Twin Bowls|10:00 pm" and not is_blowing(tab)
}

test "the keys that the pause menu lists work while it's open" {
  tab = start_night()
  tab.press("p")
  tab.press("m")
  expect tab.is_visible("Resume")
  tab.press("p")
  expect not tab.is_visible("Resume") and tab.attribute("Sound", "aria-pressed") == "false"
}

test "Space holds the fan even when the focus is on Pause" {
  tab = start_night()
  tab.focus("Pause")
  tab.key_down("space")
  expect is_blowing(tab)
  tab.key_up("space")
  expect not tab.is_visible("Resume")
}

test "pausing stops the clock, and drops a hold whose release is never heard" {
  set_time_limit(2m)
  tab = start_night()
  tab.key_down("enter")
  wait(3s)
  tab.press(each("p", "escape"))
  wait(5s)
  expect text_of(tab, "#clock") == "10:20 pm"
  tab.click("Resume")
  wait(3s)
  expect text_of(tab, "#clock") == "10:40 pm" and not is_blowing(tab)
}

test "letting go of Space after pausing doesn't resume the night" {
  tab = start_night()
  tab.key_down("space")
  tab.click("Pause")
  tab.key_repeat("space")
  tab.key_up("space")
  expect tab.is_visible("Resume")
}

test "a long press of Escape leaves the night paused" {
  tab = start_night()
  tab.key_down("escape")
  tab.key_repeat("escape")
  tab.key_up("escape")
  expect tab.is_visible("Resume")
}

fn phase_and_sound(tab: BrowserTab) -> (Text?, Text?) {
  (tab.attribute(css("main"), "class"), tab.stored(:local, "muted"))
}

// The key goes down during the night, and stays down while the mouse moves on through the screens.
test "a key that's kept down and then let go presses nothing, whatever has come up meanwhile" {
  set_time_limit(3m)
  (key, clicks) = (each("space", "enter", "escape", "p", "m"), each(0..4))
  tab = start_night()
  tab.key_down(key)
  for _ in 0..clicks {
    onward = ["Choose a night", "Start the night"].first_where(button => tab.is_visible(button))
    tab.click(onward else "Pause")
  }

  before = phase_and_sound(tab)
  for _ in 0..2 {
    tab.key_repeat(key)
    expect phase_and_sound(tab) == before
  }

  tab.key_up(key)
  expect phase_and_sound(tab) == before
}

test "a fresh press resumes the night, however long it lasts" {
  set_time_limit(2m)
  key = each("space", "enter", "escape", "p")
  tab = start_night()
  tab.click("Pause")
  tab.key_down(key)
  for _ in 0..each(0, 1) { tab.key_repeat(key) }
  tab.key_up(key)
  expect not tab.is_visible("Resume") and not is_blowing(tab)
}

test "leaving the tab pauses the night" {
  tab = start_night()
  tab.hide()
  tab.show()
  expect tab.is_visible("Resume")
}

// Sound is the last control, so Tab takes the focus out of the window, which stays in view.
test "leaving the window pauses the night, and lets go of the fan" {
  set_time_limit(2m)
  tab = start_night()
  tab.key_down("space")
  tab.focus("Sound")
  wait(3s)
  expect is_blowing(tab) and not tab.is_visible("Resume")
  tab.press("tab")

  // The browser reports the blur in its own time, so this looks again without moving the clock.
  var looks = 0
  while looks < 200 and not tab.is_visible("Resume") { looks += 1 }
  expect tab.is_visible("Resume")
  wait(3s)
  tab.click("Resume")
  expect text_of(tab, "#clock") == "10:20 pm" and not is_blowing(tab)
}

test "leaving before the night has begun pauses nothing" {
  tab = open_tab("/")
  tab.hide()
  tab.show()
  expect tab.is_visible("Start the night") and not tab.is_visible("Resume")
}

test "a paused night can be started over, or left for another" {
  tab = start_night("Thin Blanket")
  wait(3s)
  tab.click("Pause")
  tab.click("Start this night over")
  expect text_of(tab, "h1, #clock, #warm-layer") == "Thin Blanket|10:00 pm|3.5°"
  tab.click("Pause")
  tab.click("Choose a night")
  choose_orchard(tab, "Black Frost")
  tab.click("Start the night")
  expect text_of(tab, "h1, #clock, #warm-layer") == "Black Frost|10:00 pm|7.0°"
}
