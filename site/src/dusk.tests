import json
import test_tabs { BrowserTab, css, open_tab, wait }
import ./helpers {
  at_full_bloom, at_petal_fall, at_pink_bud, choose_orchard, choose_spring, chosen_orchard,
  expect_boxes_clear, expect_in_view, is_box_inside, open_page, open_spring, phone, save_spring,
  spring_after, text_of,
}
import ./rules/orchard { orchards }

with test_tabs

test "the goals are those of the chosen night, and each has its stars" {
  tab = open_tab("/")
  expect text_of(tab, ".goals li") == "1,900|2,025|2,250 peaches"
  choose_orchard(tab, "Black Frost")
  expect text_of(tab, ".goals li") == "1,350|1,650|1,875 peaches"
  expect [1, 2, 3].map(n => tab.count(css(".goals li:nth-child({n}) .earned"))) == [1, 2, 3]
}

test "a spring's dusk has the spring's goals, and its night's own frost point and forecast" {
  set_time_limit(2m)
  tab = open_spring()
  expect text_of(tab, ".goals li") == "1,750|1,950|2,125 peaches"
  expect text_of(tab, ".tonight") == at_pink_bud and not tab.is_visible("Start the spring over")
  expect text_of(tab, "#forecast figcaption") == "Forecast: down to −3.2°, colder in hollows"
  save_spring(tab, "Home Hollow", spring_after(2, orchards[0]))
  expect text_of(tab, ".tonight") == at_petal_fall("1,796")
  expect text_of(tab, "#forecast figcaption") == "Forecast: down to −2.0°, colder in hollows"
}

test "starting the spring over asks first, and drops the spring but no best" {
  set_time_limit(2m)
  tab = open_spring()
  tab.store(:local, "records", `{"best":{"Home Hollow, whole spring":1520}}`)
  save_spring(tab, "Home Hollow", spring_after(1, orchards[0]))
  tab.click("Start the spring over")
  tab.click("Keep this spring")
  expect text_of(tab, ".tonight") == at_full_bloom("1,870")
  tab.click("Start the spring over")
  tab.click("Start over")
  expect text_of(tab, ".orchards small, .reached, .tonight") == "1,520|{at_pink_bud}"
  expect tab.is_focused("Start the night")
  tab.reload()
  expect text_of(tab, ".orchards small, .reached, .tonight") == "1,520|{at_pink_bud}"
}

// The windows in which a dusk is measured, and what each has room for.
table Screen | size: (Int, Int) | has_all_orchards: Bool | has_all_words: Bool
    | has_forecast: Bool {
  sideways_phone | (844, 390)  | false | false | false
  short_phone    | (375, 553)  | false | false | false
  medium_phone   | (360, 640)  | true  | false | false
  tall_phone     | (360, 740)  | true  | true  | true
  short_laptop   | (1366, 650) | true  | true  | true
  medium_laptop  | (1280, 720) | true  | true  | false
  tall_laptop    | (1280, 800) | true  | true  | false
}

const phones: List<Screen> = [:sideways_phone, :short_phone, :medium_phone, :tall_phone]

const always_in_view: List<Text> = ["h1", ".modes", ".goals", "#start", "[aria-label=Sound]"]

// What has to be in view on this screen, of the dusk that the tab is showing.
fn Screen.parts(self, tab: BrowserTab) -> List<Text> {
  var parts = copy always_in_view
  if tab.is_visible("Start the spring over") { parts.push("#start-over") }
  if @has_all_orchards {
    for i in 1..=5 { parts.push(".orchards button:nth-child({i})") }
  } else {
    parts.push(chosen_orchard)
  }

  if @has_all_words {
    parts += [".lead", ".story"]
  } else {
    parts.push(if tab.is_visible(css(".tonight")) { ".tonight" } else { ".lead" })
  }

  if @has_forecast { parts.push("#forecast") }
  parts
}

// Each of the parts shows and has room, what scrolls is above the goals, and they're above the
// buttons.
fn expect_dusk_fits(tab: BrowserTab, screen: Screen, parts: [Text]) {
  expect text_of(tab, ".modes button") == "One night|Whole spring"
  expect tab.count(css(".goals li")) == 3
  expect tab.bounding_boxes(css(parts.join(", "))).size == parts.size
  expect_boxes_clear(tab, parts.join(", "))
  expect not tab.overflows_horizontally(css(".panel, .scrolls, .orchards, .panel button"))
  expect is_box_inside(tab, ".buttons", ".panel")

  [panel, scrolls, goals, start] =
    tab.bounding_boxes(css(".panel, .scrolls, .goals, #start")) else panic("a dusk has one of each")
  expect scrolls.y + scrolls.height <= goals.y and goals.y + goals.height <= start.y
  expect panel.y + panel.height <= F64(screen.size.1)
}

// The dusk is seen on one screen after another, as it would be if a phone were turned.
fn expect_dusk_fits_each(tab: BrowserTab, screens: [Screen], bests: [Text]) {
  for screen in screens {
    tab.resize(screen.size.0, screen.size.1)
    wait(250ms)
    expect_dusk_fits(tab, screen, screen.parts(tab))
    expect tab.texts(css(".orchards small")) == bests
    if not bests.is_empty() {
      expect is_box_inside(tab, "{chosen_orchard} small", chosen_orchard)
    }
  }
}

// A best takes room in the list, so after the first dusk every orchard has one.
test "every dusk of every orchard fits each phone and laptop, with the bests as numbers" {
  set_time_limit(8m)
  (has_touch, orchard) = (each(true, false), orchards[each(0..5)])
  screens = if has_touch { phones } else { Screen.all.list() }
  tab = open_page(size: phone, has_touch: has_touch)
  choose_orchard(tab, orchard.name)
  expect_dusk_fits_each(tab, screens, [])

  bests = orchards.flat_map(it => [(Text(it.name), 2132), ("{it.name}, whole spring", 1520)])
  tab.store(:local, "records", json.object().put("best", Map.of(bests, it => it)).finish())
  expect_dusk_fits_each(tab, screens, List.filled(5, "2,132"))

  tab.click("Whole spring")
  for done in 0..3 {
    save_spring(tab, orchard.name, spring_after(done, orchard))
    expect tab.has_text(css(".tonight"), "night {done + 1} of 3")
    expect_dusk_fits_each(tab, screens, List.filled(5, "1,520"))
  }
}

test "on an upright phone with a touch screen, nothing covers a first dusk or a spring's later ones" {
  set_time_limit(4m)
  screen = each(Screen.short_phone, :medium_phone, :tall_phone)
  tab = open_page(size: screen.size, has_touch: true)
  expect text_of(tab, ".modes button, .goals li")
    == "One night|Whole spring|1,900|2,025|2,250 peaches"
  expect tab.has_text(css(".lead"), "Hold Space, or press on the orchard, to stop the fan")
  expect text_of(tab, ".story") == "One deep hollow, and a night that gets slowly colder."
  if screen.has_forecast {
    expect text_of(tab, "#forecast figcaption") == "Forecast: down to −2.5°, colder in hollows"
  }

  expect_in_view(tab, screen.parts(tab))

  tab.tap("Whole spring")
  for i, tonight in [at_full_bloom("1,870"), at_petal_fall("1,796")] {
    save_spring(tab, "Home Hollow", spring_after(i + 1, orchards[0]))
    expect text_of(tab, "{chosen_orchard} div span, .tonight") == "Home Hollow|{tonight}"
    expect tab.is_visible("Start the spring over")
    expect_in_view(tab, screen.parts(tab))
  }
}

test "on a phone held sideways, the list opens at the chosen orchard, and nothing covers the dusk" {
  set_time_limit(4m)
  screen = Screen.sideways_phone
  tab = open_page(size: screen.size, has_touch: each(true, false))
  choose_spring(tab, "Black Frost")
  save_spring(tab, "Black Frost", spring_after(1, orchards[4]))
  for _ in 0..2 {
    expect text_of(tab, "{chosen_orchard} div span, .tonight")
      == "Black Frost|{at_full_bloom("1,459")}"
    expect_in_view(tab, screen.parts(tab))
    tab.reload()
  }

  for orchard in orchards[..4] {
    choose_orchard(tab, orchard.name)
    expect text_of(tab, "{chosen_orchard} div span") == orchard.name
    expect_in_view(tab, screen.parts(tab))
  }
}

test "on a phone held sideways, the list scrolls to its end, and the rest of the dusk stays" {
  set_time_limit(3m)
  (screen, last) = (Screen.sideways_phone, ".orchards button:last-child")
  tab = open_page(size: screen.size)
  tab.click("Whole spring")
  for done in 0..3 {
    save_spring(tab, "Home Hollow", spring_after(done, orchards[0]))
    tab.reload()
    expect tab.has_text(css(".tonight"), "night {done + 1} of 3")
    expect_dusk_fits(tab, screen, screen.parts(tab))
    tab.scroll_by(css(".orchards"), 0.0, 1000.0)
    expect_dusk_fits(tab, screen, always_in_view + [last])
    box = tab.bounding_box(css(last))
    expect box.y + box.height <= tab.bounding_box(css(".modes")).y
  }
}
