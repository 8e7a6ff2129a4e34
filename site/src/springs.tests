import test_tabs { css, open_tab, wait }
import ./helpers {
  at_full_bloom, at_petal_fall, at_pink_bud, choose_orchard, choose_spring, chosen_orchard,
  next_sunrise, open_spring, play_night, save_spring, spring_after, text_of,
}
import ./rules/orchard { orchards }

test "of two nights from the same dusk only the first counts, and it counts once" {
  var springs = Springs {}
  at_dusk = springs.of("Twin Bowls")
  idle = next_sunrise(at_dusk, orchards[1])
  expect springs.finish(at_dusk, idle)
  expect not springs.finish(at_dusk, next_sunrise(at_dusk, orchards[1], is_in_rhythm: true))
  expect not springs.finish(at_dusk, idle)
  expect (springs.of("Twin Bowls").growth(), springs.of("Twin Bowls").blossoms())
    == (:full_bloom, 1635)
  expect springs.of("Home Hollow") == Spring()
}

test "a night doesn't count once its spring was started over, even if that's been played alike" {
  var springs = Springs {}
  for _ in 0..2 {
    at_dusk = springs.of("Home Hollow")
    night = next_sunrise(at_dusk, orchards[0])
    var others = copy springs
    others.start_over("Home Hollow")
    while others.of("Home Hollow").growth() != at_dusk.growth() {
      again = others.of("Home Hollow")
      expect others.finish(again, next_sunrise(again, orchards[0]))
    }

    expect others.of("Home Hollow").doses == at_dusk.doses and not others.finish(at_dusk, night)
    expect springs.finish(at_dusk, night)
  }
}

test "a spring that can't be read is dropped, and the others are read back exactly" {
  var springs = Springs {}
  springs.by_orchard["Twin Bowls"] = spring_after(2, orchards[1], is_in_rhythm: true)
  home = json.encode(spring_after(1, orchards[0]))
  night = json.encode(List.filled(1440, false))
  with_home = json.encode(springs).replace(`{"Twin Bowls"`, `{"Home Hollow":?,"Twin Bowls"`)
  expect read_springs(with_home.replace("?", home))?.of("Home Hollow").blossoms() == 1870

  for damaged in [
    "7",
    "null",
    home.replace(`"doses":[`, `"doses":[0,`),
    home.replace(`"doses":[0,`, `"doses":[-1,`),
    home.replace(`"doses":[0,`, `"doses":[9000000000000000,`),
    home.replace("[[false,", "[["),
    home.replace(night, ""),
    home.replace(night, "{night},{night},{night}"),
  ] {
    expect read_springs(with_home.replace("?", damaged)) == springs
  }

  expect ["", "[]", "\{}", with_home].all(text => read_springs(text) is none)
}

test "a spring waits while a single night is played, and its best is kept apart" with test_tabs {
  set_time_limit(12m)
  tab = open_spring()
  tab.store(:local, "records", `{"best":{"Home Hollow":2132}}`)
  play_night(tab)
  tab.click("Next night")
  tab.click("One night")
  play_night(tab)
  expect text_of(tab, "#peaches") == "1,614 peaches"
  tab.click("Next night")
  expect text_of(tab, ".orchards button:first-child .reached") == "Spring: night 2"
  choose_spring(tab, "Home Hollow")
  expect text_of(tab, ".tonight") == at_full_bloom("1,870")
    and tab.count(css(".orchards small")) == 0

  play_night(tab)
  tab.click("Next night")
  expect text_of(tab, ".reached") == "Spring: night 3" and tab.count(css(".orchards small")) == 0
  play_night(tab)
  tab.click("Another spring")
  expect text_of(tab, ".orchards small, .reached, .tonight") == "1,520|{at_pink_bud}"

  // This is what a crash does to the main copy of the bests.
  tab.store(:local, "records", `{"best":{"Home Hollow":2132}}`, is_heard: false)
  tab.reload()
  expect text_of(tab, ".orchards small, .reached, .tonight") == "1,520|{at_pink_bud}"
  tab.click("One night")
  expect text_of(tab, ".orchards small") == "2,132"
}

test "restarting or leaving an unfinished night drops only that night" with test_tabs {
  set_time_limit(3m)
  tab = open_spring()
  save_spring(tab, "Home Hollow", spring_after(1, orchards[0]))
  tab.click("Start the night")
  wait(3s)
  tab.click("Pause")
  tab.click("Start this night over")
  expect text_of(tab, "h1, #clock, #blossoms") == "Home Hollow Full Bloom|10:00 pm|1,870"
  tab.click("Pause")
  tab.click("Choose a night")
  choose_orchard(tab, "Dry Creek")
  expect text_of(tab, ".tonight") == at_pink_bud
  choose_orchard(tab, "Home Hollow")
  expect text_of(tab, ".tonight") == at_full_bloom("1,870")
}

test "of two tabs that play the same night, the second to finish doesn't count" with test_tabs {
  set_time_limit(8m)
  (first, second) = (open_spring("Twin Bowls"), open_spring("Twin Bowls"))
  first.click("Start the night")
  wait(1s)
  play_night(second, is_in_rhythm: true)
  expect text_of(first, "#blossoms-left") == "1,635 blossoms left"
  expect second.texts(css(".panel p")) == [
    "This night didn't count. Another tab moved this spring on, or started it over.",
    "It's now at Full Bloom, night 2 of 3, with 1,635 blossoms.",
  ]
  expect second.count(css(".report")) == 0
  second.click("Go to Full Bloom")
  expect text_of(second, ".tonight") == at_full_bloom("1,635")
  for tab in [first, second] {
    tab.reload()
    expect text_of(tab, ".tonight") == at_full_bloom("1,635")
  }
}

test "a third night records no best if the spring was started over, even unheard" with test_tabs {
  set_time_limit(4m)
  tab = open_spring()
  save_spring(tab, "Home Hollow", spring_after(2, orchards[0]))
  tab.click("Start the night")
  save_spring(tab, "Home Hollow", Spring(attempt: 1), is_heard: false)
  wait(78s)
  expect tab.has_text(css(".panel"), "didn't count") and tab.count(css("#peaches, .report")) == 0
  tab.click("Go to Pink Bud")
  expect text_of(tab, ".orchards small, .tonight") == at_pink_bud
}

test "a tab that missed a sunrise shows the saved dusk, and doesn't start a stale night"
    with test_tabs {
  set_time_limit(2m)
  tab = open_spring()
  save_spring(tab, "Home Hollow", spring_after(1, orchards[0]), is_heard: false)
  expect text_of(tab, ".tonight") == at_pink_bud
  tab.click("Start the night")
  expect text_of(tab, ".tonight") == at_full_bloom("1,870")
}

test "a saved spring that can't be read costs no best" with test_tabs {
  set_time_limit(2m)
  tab = open_spring()
  tab.store(:local, "records", `{"best":{"Home Hollow":2132,"Home Hollow, whole spring":1520}}`)
  tab.store(:unsent, "springs", each(`{"by_orc`, `{"by_orchard":{"Home Hollow":{"holds":[[]]}}}`))
  tab.reload()
  expect text_of(tab, ".orchards small, .reached, .tonight") == "1,520|{at_pink_bud}"
  tab.click("One night")
  expect text_of(tab, ".orchards small") == "2,132"
}

test "a spring goes on in a browser that can't save it" with test_tabs {
  set_time_limit(6m)
  tab = open_spring()
  tab.set_storage_full(true)
  play_night(tab)
  tab.click("Next night")
  expect text_of(tab, ".tonight") == at_full_bloom("1,870")
  play_night(tab)
  expect text_of(tab, "#blossoms-left") == "1,796 blossoms left"
}

test "a reload comes back to a spring only if the tab was showing one" with test_tabs {
  set_time_limit(2m)
  tab = open_tab("/")
  choose_spring(tab, "Dry Creek")
  tab.reload()
  expect text_of(tab, ".choices [aria-pressed=true]") == "Dry Creek|Whole spring"
  tab.click("One night")
  tab.reload()
  expect text_of(tab, ".choices [aria-pressed=true]") == "Home Hollow|One night"
}

test "two springs go on at once, and starting one over leaves the other" with test_tabs {
  set_time_limit(10m)
  tab = open_spring("Dry Creek")
  play_night(tab)
  tab.type("Tree", "Tree F9")
  expect text_of(tab, "#tree-story")
    == "1 blossom left, and 39 lost tonight. It was coldest at 2:11 am, at −3.6°."
  tab.click("Next night")
  choose_spring(tab, "Thin Blanket")
  for _ in 0..2 {
    play_night(tab)
    tab.click("Next night")
  }

  expect text_of(tab, ".orchards div:has(.reached) > *")
    == "Dry Creek|Spring: night 2|Thin Blanket|Spring: night 3"
  tab.click("Start the spring over")
  tab.press("escape")
  expect text_of(tab, ".tonight") == at_petal_fall("1,532")

  tab.click("Start the spring over")
  tab.click("Start over")
  tab.reload()
  expect text_of(tab, "{chosen_orchard}, .tonight") == "Thin Blanket|{at_pink_bud}"
  choose_spring(tab, "Dry Creek")
  expect text_of(tab, ".tonight") == at_full_bloom("1,663")
}
