import test_tabs { BrowserTab, css, open_blank_tab, wait }
import ./helpers { start_night, text_of }

with test_tabs

// A browser that's killed comes back with what it last wrote to its disk in the area `:local`.
fn crash(tab: BrowserTab, on_disk: Str?) {
  tab.store(:local, "records", on_disk, is_heard: false)
  tab.reload()
}

test "a harvest outlasts a browser that's killed just after sunrise" {
  set_time_limit(4m)
  tab = start_night()
  wait(73s)
  crash(tab, none)
  expect text_of(tab, ".orchards small") == "1,614"
}

// Left alone, Home Hollow yields 1,614. Older builds read and write only the key "records".
test "a crash leaves every orchard's best, whatever had been saved before the night" {
  set_time_limit(6m)
  (earlier, expected) = each((1000, 1614), (2000, 2000))
  tab = start_night()
  tab.store(:local, "records", saved_text(earlier))
  wait(73s)
  expect tab.stored(:local, "records") == saved_text(expected)
  crash(tab, saved_text(earlier))
  expect text_of(tab, ".orchards small") == "{expected.with_commas()}|7"
}

fn saved_text(home_hollow: Int) -> Text {
  `{"best":{"Home Hollow":N,"Dry Creek":7}}`.replace("N", "{home_hollow}")
}

test "the next harvest is judged against the one from just before a crash" {
  set_time_limit(6m)
  tab = start_night()
  wait(73s)
  crash(tab, saved_text(5))
  tab.click("Start the night")
  tab.key_down("space")
  wait(73s)
  expect tab.is_visible("Your best here is 1,614.")
  expect tab.stored(:local, "records") == saved_text(1614)
}

// Under the old goals, each of these had three stars.
test "a best from before the goals changed keeps its number, and has the stars of the new goals" {
  tab = open_blank_tab()
  tab.store(:local, "records", `{"best":{"Home Hollow":2132,"Black Frost":1699,"Twin Bowls":2050}}`)
  tab.visit("/")
  expect text_of(tab, ".orchards small") == "2,132|2,050|1,699"
  earned = List.filled_by(5, i => tab.count(css(".orchards button:nth-child({i + 1}) .earned")))
  expect earned == [2, 3, 0, 0, 2]
}
