import test_tabs { BrowserTab, css, open_blank_tab, open_tab }
import ./helpers {
  at_full_bloom, at_pink_bud, is_in_view, open_spring, save_spring, spring_after, text_of,
}
import ./rules/orchard { orchards }

with test_tabs

test "the goals are those of the chosen night, and each has its stars" {
  tab = open_tab("/")
  expect text_of(tab, ".goals li") == "1,900|2,025|2,250 peaches"
  tab.click(css(".nights span", text: "Black Frost"))
  expect text_of(tab, ".goals li") == "1,350|1,650|1,875 peaches"
  expect [1, 2, 3].map(n => tab.count(css(".goals li:nth-child({n}) .earned"))) == [1, 2, 3]
}

test "the goals and the button that starts the night are in view without scrolling" {
  (width, height) = each((360, 740), (360, 640), (844, 390), (1366, 650))
  tab = open_tab("/")
  tab.resize(width, height)
  tab.click(css(".nights span", text: "Black Frost"))
  tab.scroll_by(css(".panel"), 0.0, -1000.0)
  panel = tab.bounding_box(css(".panel"))
  expect panel.y + panel.height <= F64(height)
  expect ["h1", ".goals", "#start"].all(part => is_in_view(tab, part, ".panel"))

  // The goals cover none of the nights, or the story either if there's room. A phone that's on its
  // side has to scroll the list.
  if height < 640 { return }
  above = tab.bounding_box(css(if height == 640 { ".nights" } else { ".story" }))
  expect above.y + above.height <= tab.bounding_box(css(".goals")).y
}

// Each part has to end above the next, since what stays in view could otherwise cover another.
fn expect_choices_in_view(tab: BrowserTab) {
  expect text_of(tab, ".modes button") == "One night|Whole spring"
  expect tab.count(css(".goals li")) == 3 and not tab.overflows_horizontally(css(".panel"))
  var bottom = 0.0
  for part in [".modes", ".goals", "#start"] {
    box = tab.bounding_box(css(part))
    expect is_in_view(tab, part, ".panel") and box.y >= bottom
    bottom = box.y + box.height
  }

  expect bottom <= 390.0
}

test "on a phone held sideways, each dusk has both ways to play in view, wherever the list is" {
  set_time_limit(3m)
  tab = open_blank_tab()
  tab.resize(844, 390)
  tab.visit("/")
  expect is_in_view(tab, "h1", ".panel")
  expect_choices_in_view(tab)
  tab.click("Whole spring")
  for done in 0..3 {
    save_spring(tab, "Home Hollow", spring_after(done, orchards[0]))
    tab.reload()
    expect text_of(tab, ".tonight").contains("night {done + 1} of 3")
    expect is_in_view(tab, "h1", ".panel")
    expect_choices_in_view(tab)
    tab.scroll_by(css(".panel"), 0.0, 1000.0)
    expect_choices_in_view(tab)
    last = tab.bounding_box(css(".nights button:last-child"))
    expect last.y >= 0.0 and last.y + last.height <= tab.bounding_box(css(".modes")).y
  }
}

test "a spring's dusk has the spring's goals, and its night's own frost point and forecast" {
  set_time_limit(2m)
  tab = open_spring()
  expect text_of(tab, ".goals li") == "1,750|1,950|2,125 peaches"
  expect text_of(tab, ".tonight") == at_pink_bud and not tab.is_visible("Start the spring over")
  expect text_of(tab, "#forecast figcaption") == "Forecast: down to −3.2°, colder in hollows"
  save_spring(tab, "Home Hollow", spring_after(2, orchards[0]))
  expect text_of(tab, ".tonight")
    == "Petal Fall, night 3 of 3 Frost point −1°. 1,796 blossoms left."
  expect text_of(tab, "#forecast figcaption") == "Forecast: down to −2.0°, colder in hollows"
}

test "starting the spring over asks first, and drops the spring but no best" {
  set_time_limit(2m)
  tab = open_spring()
  tab.store(:local, "records", `{"best":{"Home Hollow, whole spring":1520}}`)
  save_spring(tab, "Home Hollow", spring_after(1, orchards[0]))
  tab.click("Start the spring over")
  tab.click("Keep this spring")
  expect text_of(tab, ".tonight") == at_full_bloom("1,870")
  tab.click("Start the spring over")
  tab.click("Start over")
  expect text_of(tab, ".nights small, .reached, .tonight") == "1,520|{at_pink_bud}"
  expect tab.is_focused("Start the night")
  tab.reload()
  expect text_of(tab, ".nights small, .reached, .tonight") == "1,520|{at_pink_bud}"
}

test "all of each dusk is in view without scrolling, with the best as a number" {
  set_time_limit(3m)
  (width, height) = each((360, 740), (1366, 650))
  tab = open_spring()
  tab.resize(width, height)
  tab.store(:local, "records", `{"best":{"Home Hollow":2132,"Home Hollow, whole spring":1520}}`)
  for step, best in ["1,520", "1,520", "1,520", "2,132"] {
    if step < 3 {
      save_spring(tab, "Home Hollow", spring_after(step, orchards[0]))
    } else {
      tab.click("One night")
    }

    tab.scroll_by(css(".panel"), 0.0, -1000.0)
    panel = tab.bounding_box(css(".panel"))
    expect panel.y + panel.height <= F64(height) and not tab.overflows_horizontally(css(".panel"))
    expect ["h1", ".lead", ".modes", ".buttons"].all(part => is_in_view(tab, part, ".panel"))
    expect text_of(tab, ".nights small") == best
    expect is_in_view(tab, ".nights small", ".nights [aria-pressed=true]")
    modes = tab.bounding_box(css(".modes"))
    expect tab.bounding_boxes(css(".nights button")).all(button => not button.overlaps(modes))

    // The forecast comes last, so if the goals don't cover it, they cover nothing.
    forecast = tab.bounding_box(css("#forecast"))
    expect forecast.y + forecast.height <= tab.bounding_box(css(".goals")).y
  }
}
