import test_tabs { wait }
import ./helpers { night_after, start_night, text_of }
import ./rules/orchard { orchards }
import ./words

with test_tabs

// Two seconds are 40 ticks, and the clock shows 10:13 from the 39th to the 41st. At 7 frames a
// second and at 144, a tick isn't a whole number of frames, so what's left over has to be kept.
test "the night passes at the same pace at any frame rate" {
  set_time_limit(3m)
  tab = start_night(is_calm: true)
  tab.set_frame_rate(each(7, 60, 144))
  tab.key_down("space")
  wait(2s)
  expect text_of(tab, "#clock") == "10:13 pm"
  expect text_of(tab, "#warm-layer")
    == words.degrees(night_after(orchards[0], [(2, true)]).warm_layer())
}

// Each of the three long frames counts as a quarter of a second, which is 5 ticks.
test "a stall slows the night down, and the lost time is never made up" {
  tab = start_night()
  tab.set_frame_rate(1)
  wait(3s)
  expect text_of(tab, "#clock") == "10:05 pm"
  tab.set_frame_rate(4)
  wait(3s)
  expect text_of(tab, "#clock") == "10:25 pm"
}

test "presses that fall between two ticks do nothing" {
  set_time_limit(2m)
  tab = start_night(is_calm: true)
  for _ in 0..12 {
    tab.press("space")
    wait(250ms)
  }

  expect text_of(tab, "#warm-layer")
    == words.degrees(night_after(orchards[0], [(3, false)]).warm_layer())
}

test "a reload drops the night" {
  tab = start_night("Twin Bowls")
  wait(1s)
  tab.reload()
  tab.click("Start the night")
  expect text_of(tab, "h1, #clock") == "Home Hollow|10:00 pm"
}
