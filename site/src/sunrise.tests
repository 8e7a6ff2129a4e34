import test_tabs { css, wait }
import ./helpers {
  camera_of, chosen_orchard, color_at, count_in_crown, is_icy, is_peach, is_pink, night_after,
  start_night, text_of,
}
import ./scene/camera { Point }

with test_tabs

test "the verdict says which way the player's help went" {
  expect compare(2100, 1000) == "That's 1,100 more than the fan would have saved by itself."
  expect compare(990, 1000) == "That's 10 fewer than the fan would have saved by itself."
}

test "a night left alone ripens on the knoll only, and doesn't replace a better record" {
  set_time_limit(4m)
  tab = start_night()
  tab.store(:local, "records", `{"best":{"Home Hollow":2132}}`)
  wait(71s)
  expect count_in_crown(tab, orchards[0], Point { x: -5.0, y: -3.0 }, is_icy) > 5
  expect count_in_crown(tab, orchards[0], Point { x: 5.0, y: 3.0 }, is_icy) == 0
  wait(6s)
  peaches = night_after(orchards[0], [(72, false)]).blossoms()
  expect text_of(tab, "#peaches") == "{peaches.with_commas()} peaches"
  expect tab.texts(css(".verdict p")) == [
    "That's just what the fan would have saved by itself.",
    "{1900 - peaches} more would earn the next star.",
    "Your best here is 2,132.",
  ]
  expect tab.attribute(css(".score .stars"), "aria-label") == "0 of 3 stars"
  tab.click("The orchard")
  wait(250ms)
  expect count_in_crown(tab, orchards[0], Point { x: -5.0, y: -3.0 }, is_peach) > 3
  expect count_in_crown(tab, orchards[0], Point { x: 5.0, y: 3.0 }, is_peach) == 0

  // The grass is darker in the hollow than on the knoll.
  (hollow, knoll) = (Point { x: 4.0, y: 3.3 }, Point { x: -4.0, y: -2.7 })
  expect color_at(tab, camera_of(tab).on_ground(orchards[0], hollow)).r + 50
    < color_at(tab, camera_of(tab).on_ground(orchards[0], knoll)).r

  tab.click("Next night")
  wait(250ms)
  expect count_in_crown(tab, orchards[1], Point { x: -5.0, y: -3.0 }, is_pink) > 10
  expect text_of(tab, chosen_orchard) == "Twin Bowls"
  expect text_of(tab, ".orchards small") == "2,132" and tab.count(css(".orchards .earned")) == 2
}

test "holding on through sunrise presses nothing, and a new record outlasts a reload" {
  set_time_limit(4m)
  tab = start_night("Black Frost")
  tab.store(:local, "records", `{"best":{"Black Frost":5}}`)
  wait(57s)
  tab.key_down("space")
  wait(2s)
  tab.key_up("space")
  wait(12s)
  tab.key_down("space")
  wait(2s)
  expect not tab.is_visible("Try again")
  wait(4s)
  tab.key_up("space")
  peaches = night_after(orchards[4], [(57, false), (2, true), (12, false), (1, true)]).blossoms()
  expect text_of(tab, "#peaches") == "{peaches.with_commas()} peaches"
  gain = peaches - night_after(orchards[4], [(72, false)]).blossoms()
  expect tab.is_visible("That's {gain} more than the fan would have saved by itself.")
  expect tab.is_visible("That's your best here yet.") and tab.is_visible("Choose a night")

  tab.click("Try again")
  expect text_of(tab, "h1, #clock, #blossoms") == "Black Frost|10:00 pm|2,400"
  tab.reload()
  expect text_of(tab, ".orchards small") == peaches.with_commas()
}

test "tapping from 25 seconds in earns two stars, and a first harvest is kept but beats nothing" {
  set_time_limit(6m)
  tab = start_night(is_calm: true)
  expect tab.attribute(css(".gauges .stars"), "aria-label") == "3 of 3 stars"
  wait(25s)
  for _ in 0..63 {
    tab.key_down("space")
    wait(250ms)
    tab.key_up("space")
    wait(500ms)
  }

  wait(5s)
  expect text_of(tab, "#peaches") == "2,176 peaches"
  expect tab.attribute(css(".score .stars"), "aria-label") == "2 of 3 stars"
  expect tab.count(css(".score .earned")) == 2
  expect tab.texts(css(".verdict p")) == [
    "That's 562 more than the fan would have saved by itself.",
    "74 more would earn the next star.",
  ]
  expect tab.count(css("#diary rect.held")) == 63

  tab.reload()
  expect tab.texts(css(".orchards small")) == ["2,176"]
  expect text_of(tab, ".orchards button:first-child small") == "2,176"
}

test "holding from dusk until dawn saves fewer than the fan would have by itself" {
  set_time_limit(4m)
  tab = start_night("Twin Bowls", is_calm: true)
  tab.key_down("space")
  wait(78s)
  expect tab.texts(css(".panel p")) == [
    "1,058 peaches",
    "That's 249 fewer than the fan would have saved by itself.",
    "542 more would earn the next star.",
  ]

  tab.type("Tree", "Tree B8")
  expect text_of(tab, "#tree-story") == "1 peach. It was coldest at 6:00 am, at −3.0°."
  expect tab.count(css("rect.held")) == 1 and tab.count(css("rect.held[x='0'][width='1440']")) == 1
}

test "a harvest that only equals the best says nothing of it, and the last night leads to the first" {
  set_time_limit(6m)
  tab = start_night("Black Frost", is_calm: true)
  wait(78s)
  tab.click("Try again")
  wait(78s)
  expect tab.texts(css(".panel p")) == [
    "1,111 peaches",
    "That's just what the fan would have saved by itself.",
    "239 more would earn the next star.",
  ]

  tab.click("Choose a night")
  expect text_of(tab, ".choices [aria-pressed=true]") == "Home Hollow|One night"
  expect tab.is_visible("Start the night")
  expect text_of(tab, ".orchards button:has(small) :is(div, small)") == "Black Frost|1,111"
}
