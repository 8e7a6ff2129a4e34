import json
import test_tabs { BrowserTab, css, open_blank_tab, open_tab, wait }
import ./helpers {
  at_full_bloom, at_pink_bud, choose_orchard, chosen_orchard, expect_boxes_clear, expect_in_view,
  is_box_inside, open_page, open_spring, phone, save_spring, spring_after, text_of,
}
import ./rules/orchard { orchards }

with test_tabs

test "the goals are those of the chosen night, and each has its stars" {
  tab = open_tab("/")
  expect text_of(tab, ".goals li") == "1,900|2,025|2,250 peaches"
  choose_orchard(tab, "Black Frost")
  expect text_of(tab, ".goals li") == "1,350|1,650|1,875 peaches"
  expect [1, 2, 3].map(n => tab.count(css(".goals li:nth-child({n}) .earned"))) == [1, 2, 3]
}

test "the goals and the button that starts the night are in view without scrolling" {
  (width, height) = each((360, 740), (360, 640), (844, 390), (1366, 650))
  tab = open_tab("/")
  tab.resize(width, height)
  choose_orchard(tab, "Black Frost")
  tab.scroll_by(css(".panel"), 0.0, -1000.0)
  panel = tab.bounding_box(css(".panel"))
  expect panel.y + panel.height <= F64(height)
  expect ["h1", ".goals", "#start"].all(part => is_box_inside(tab, part, ".panel"))

  // The goals cover none of the nights, or the story either if there's room. A phone that's on its
  // side has to scroll the list.
  if height < 640 { return }
  above = tab.bounding_box(css(if height == 640 { ".orchards" } else { ".story" }))
  expect above.y + above.height <= tab.bounding_box(css(".goals")).y
}

// Each part has to end above the next, since what stays in view could otherwise cover another.
fn expect_choices_in_view(tab: BrowserTab) {
  expect text_of(tab, ".modes button") == "One night|Whole spring"
  expect tab.count(css(".goals li")) == 3 and not tab.overflows_horizontally(css(".panel"))
  var bottom = 0.0
  for part in [".modes", ".goals", "#start"] {
    box = tab.bounding_box(css(part))
    expect is_box_inside(tab, part, ".panel") and box.y >= bottom
    bottom = box.y + box.height
  }

  expect bottom <= 390.0
}

test "on a phone held sideways, each dusk has both ways to play in view, wherever the list is" {
  set_time_limit(3m)
  tab = open_blank_tab()
  tab.resize(844, 390)
  tab.visit("/")
  expect is_box_inside(tab, "h1", ".panel")
  expect_choices_in_view(tab)
  tab.click("Whole spring")
  for done in 0..3 {
    save_spring(tab, "Home Hollow", spring_after(done, orchards[0]))
    tab.reload()
    expect text_of(tab, ".tonight").contains("night {done + 1} of 3")
    expect is_box_inside(tab, "h1", ".panel")
    expect_choices_in_view(tab)
    tab.scroll_by(css(".orchards"), 0.0, 1000.0)
    expect_choices_in_view(tab)
    last = tab.bounding_box(css(".orchards button:last-child"))
    expect last.y >= 0.0 and last.y + last.height <= tab.bounding_box(css(".modes")).y
  }
}

test "a spring's dusk has the spring's goals, and its night's own frost point and forecast" {
  set_time_limit(2m)
  tab = open_spring()
  expect text_of(tab, ".goals li") == "1,750|1,950|2,125 peaches"
  expect text_of(tab, ".tonight") == at_pink_bud and not tab.is_visible("Start the spring over")
  expect text_of(tab, "#forecast figcaption") == "Forecast: down to −3.2°, colder in hollows"
  save_spring(tab, "Home Hollow", spring_after(2, orchards[0]))
  expect text_of(tab, ".tonight")
    == "Petal Fall, night 3 of 3 Frost point −1°. 1,796 blossoms left."
  expect text_of(tab, "#forecast figcaption") == "Forecast: down to −2.0°, colder in hollows"
}

test "starting the spring over asks first, and drops the spring but no best" {
  set_time_limit(2m)
  tab = open_spring()
  tab.store(:local, "records", `{"best":{"Home Hollow, whole spring":1520}}`)
  save_spring(tab, "Home Hollow", spring_after(1, orchards[0]))
  tab.click("Start the spring over")
  tab.click("Keep this spring")
  expect text_of(tab, ".tonight") == at_full_bloom("1,870")
  tab.click("Start the spring over")
  tab.click("Start over")
  expect text_of(tab, ".orchards small, .reached, .tonight") == "1,520|{at_pink_bud}"
  expect tab.is_focused("Start the night")
  tab.reload()
  expect text_of(tab, ".orchards small, .reached, .tonight") == "1,520|{at_pink_bud}"
}

test "all of each dusk is in view without scrolling, with the best as a number" {
  set_time_limit(3m)
  (width, height) = each((360, 740), (1366, 650))
  tab = open_spring()
  tab.resize(width, height)
  tab.store(:local, "records", `{"best":{"Home Hollow":2132,"Home Hollow, whole spring":1520}}`)
  for step, best in ["1,520", "1,520", "1,520", "2,132"] {
    if step < 3 {
      save_spring(tab, "Home Hollow", spring_after(step, orchards[0]))
    } else {
      tab.click("One night")
    }

    tab.scroll_by(css(".panel"), 0.0, -1000.0)
    panel = tab.bounding_box(css(".panel"))
    expect panel.y + panel.height <= F64(height) and not tab.overflows_horizontally(css(".panel"))
    expect ["h1", ".lead", ".modes", ".buttons"].all(part => is_box_inside(tab, part, ".panel"))
    expect text_of(tab, ".orchards small") == best
    expect is_box_inside(tab, ".orchards small", chosen_orchard)
    modes = tab.bounding_box(css(".modes"))
    expect tab.bounding_boxes(css(".orchards button")).all(button => not button.overlaps(modes))

    // The forecast comes last, so if the goals don't cover it, they cover nothing.
    forecast = tab.bounding_box(css("#forecast"))
    expect forecast.y + forecast.height <= tab.bounding_box(css(".goals")).y
  }
}

// The chosen orchard, both ways to play, the goals and the buttons.
fn expect_dusk_in_view(tab: BrowserTab) {
  expect_in_view(tab, [chosen_orchard, ".modes", ".goals", "#start", "[aria-label=Sound]"])
  if tab.is_visible("Start the spring over") { expect_in_view(tab, ["#start-over"]) }
}

fn expect_orchards_in_view(tab: BrowserTab) {
  for i in 1..=5 { expect_in_view(tab, [".orchards button:nth-child({i})"]) }
}

test "a first visit with a touch screen has the choices, the goals and how to hold in view" {
  set_time_limit(2m)
  (width, height) = each((360, 640), (360, 740), (375, 553))
  tab = open_page(size: (width, height), has_touch: true)
  expect text_of(tab, ".modes button, .goals li")
    == "One night|Whole spring|1,900|2,025|2,250 peaches"
  expect tab.has_text(css(".lead"), "Hold Space, or press on the orchard, to stop the fan")
  expect_in_view(tab, [".lead"])
  expect_dusk_in_view(tab)
  if height >= 640 { expect_orchards_in_view(tab) }
  if height == 740 {
    expect tab.texts(css(".story, #forecast figcaption")) == [
      "One deep hollow, and a night that gets slowly colder.",
      "Forecast: down to −2.5°, colder in hollows",
    ]
    expect_in_view(tab, ["h1", ".story", "#forecast"])
  }
}

test "with a touch screen, a spring's later dusks have their night and all three buttons in view" {
  set_time_limit(3m)
  (width, height) = each((360, 740), (360, 640), (375, 553))
  tab = open_page(size: (width, height), has_touch: true)
  tab.tap("Whole spring")
  at_petal_fall = "Petal Fall, night 3 of 3 Frost point −1°. 1,796 blossoms left."
  for i, tonight in [at_full_bloom("1,870"), at_petal_fall] {
    save_spring(tab, "Home Hollow", spring_after(i + 1, orchards[0]))
    expect text_of(tab, "{chosen_orchard} div span, .tonight") == "Home Hollow|{tonight}"
    expect_in_view(tab, [".tonight", "#start-over"])
    expect_dusk_in_view(tab)
  }
}

test "on a phone held sideways, the last orchard's dusk has its name and its night in view" {
  set_time_limit(3m)
  tab = open_page(size: (844, 390), has_touch: each(true, false))
  tab.click("Whole spring")
  choose_orchard(tab, "Black Frost")
  save_spring(tab, "Black Frost", spring_after(1, orchards[4]))
  for _ in 0..2 {
    expect text_of(tab, "{chosen_orchard} div span, .tonight")
      == "Black Frost|{at_full_bloom("1,459")}"
    expect_in_view(tab, [".tonight"])
    expect_dusk_in_view(tab)
    tab.reload()
  }

  for orchard in orchards[..4] {
    choose_orchard(tab, orchard.name)
    expect text_of(tab, "{chosen_orchard} div span") == orchard.name
    expect_dusk_in_view(tab)
  }
}

// Every orchard has a best, which takes room in the list. Each dusk is seen on one phone after
// another, as it would be if the phone were turned.
test "every dusk of every orchard has all that it needs in view, on any phone" {
  set_time_limit(6m)
  (has_touch, orchard) = (each(true, false), orchards[each(0..5)])
  tab = open_page(size: phone, has_touch: has_touch)
  entries = orchards.flat_map(it => [Text(it.name), "{it.name}, whole spring"])
  tab.store(
    :local,
    "records",
    json.object().put("best", Map.of(entries, it => (it, 2222))).finish(),
  )
  choose_orchard(tab, orchard.name)
  expect tab.count(css(".orchards small")) == 5
  expect_dusk_fits_phones(tab)
  tab.click("Whole spring")
  for done in 0..3 {
    save_spring(tab, orchard.name, spring_after(done, orchard))
    expect tab.has_text(css(".tonight"), "night {done + 1} of 3")
    expect_dusk_fits_phones(tab)
  }
}

fn expect_dusk_fits_phones(tab: BrowserTab) {
  for (width, height) in [(844, 390), (375, 553), (360, 640), (360, 740)] {
    tab.resize(width, height)
    wait(250ms)
    var parts: List<Text> = [".modes", ".goals", ".buttons button"]
    parts.push(if width == 360 { ".orchards button" } else { chosen_orchard })
    parts.push(if tab.is_visible(css(".tonight")) { ".tonight" } else { ".lead" })
    if height == 740 { parts.push("h1, .lead, .story, #forecast") }
    expect_boxes_clear(tab, parts.join(", "))
    expect not tab.overflows_horizontally(css(".panel, .scrolls, .orchards, .panel button"))
  }
}

test "a laptop's dusk has all five orchards in view, whatever becomes of the forecast" {
  (width, height) = each((1280, 800), (1280, 720), (1366, 650))
  tab = open_page(size: (width, height))
  expect_boxes_clear(tab, "h1, .lead, .orchards button, .modes, .story, .goals, .buttons button")
}
