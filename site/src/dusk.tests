import test_tabs { css, open_tab }
import ./helpers { is_in_view, text_of }

with test_tabs

test "the goals are those of the chosen night, and each has its stars" {
  tab = open_tab("/")
  expect text_of(tab, ".goals li") == "1,900|2,025|2,250 peaches"
  tab.click(css(".nights span", text: "Black Frost"))
  expect text_of(tab, ".goals li") == "1,350|1,650|1,875 peaches"
  expect [1, 2, 3].map(n => tab.count(css(".goals li:nth-child({n}) .earned"))) == [1, 2, 3]
}

test "the goals and the button that starts the night are in view without scrolling" {
  (width, height) = each((360, 740), (360, 640), (844, 390), (1366, 650))
  tab = open_tab("/")
  tab.resize(width, height)
  tab.click(css(".nights span", text: "Black Frost"))
  tab.scroll_by(css(".panel"), 0.0, -1000.0)
  panel = tab.bounding_box(css(".panel"))
  expect panel.y + panel.height <= F64(height)
  expect ["h1", ".goals", "#start"].all(part => is_in_view(tab, part, ".panel"))

  // The goals cover none of the nights, or the story either if there's room. A phone that's on its
  // side has to scroll the list.
  if height < 640 { return }
  above = tab.bounding_box(css(if height == 640 { ".nights" } else { ".story" }))
  expect above.y + above.height <= tab.bounding_box(css(".goals")).y
}
