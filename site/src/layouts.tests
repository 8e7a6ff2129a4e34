// How the page is laid out, on both sides of each size at which that changes.
import test_tabs { BrowserTab, css, open_tab }
import ./helpers { start_night }

with test_tabs

fn shows(tab: BrowserTab, selector: Str, width: Int, height: Int) -> Bool {
  tab.resize(width, height)
  tab.is_visible(css(selector))
}

type Side = beside | below | neither

// Where the second match is, from the first.
fn second_of(tab: BrowserTab, selector: Str, width: Int, height: Int) -> Side {
  tab.resize(width, height)
  boxes = tab.bounding_boxes(css(selector))
  (first, second) = (boxes[0], boxes[1])
  if second.y == first.y and second.x >= first.x + first.width { return :beside }
  if second.x == first.x and second.y >= first.y + first.height { :below } else { :neither }
}

test "a lower window's dusk loses the forecast's chart, and then its words and the opening line" {
  tab = open_tab("/")
  expect shows(tab, "#forecast .chart", 1280, 701) and not shows(tab, "#forecast .chart", 1280, 700)
  expect shows(tab, "#forecast figcaption", 1280, 700)

  opening = ".lead span:first-child"
  expect tab.texts(css(opening)) == ["Cold air is pooling in the hollows."]
  for part in ["#forecast figcaption", opening] {
    expect shows(tab, part, 800, 561) and not shows(tab, part, 800, 560)
  }
}

test "the panel goes below the orchard in a window that's narrow, or no wider than it's high" {
  (width, height) = each((560, 500), (700, 700))
  tab = open_tab("/")
  expect second_of(tab, ".panel, .stage", width + 1, height) == :beside
  tab.resize(width, height)
  (panel, stage) = (tab.bounding_box(css(".panel")), tab.bounding_box(css(".stage")))
  expect panel.x == stage.x and panel.y >= stage.y + stage.height
}

test "a phone's orchards are in two columns if there's room" {
  tab = open_tab("/")
  expect second_of(tab, ".orchards button", 352, 740) == :beside
  expect second_of(tab, ".orchards button", 351, 740) == :below
}

test "a lower window's night loses the key, then puts the gauges in a row, then loses the forecast" {
  tab = start_night()
  expect shows(tab, ".legend", 1280, 701) and not shows(tab, ".legend", 1280, 700)
  expect second_of(tab, ".gauges > div", 800, 561) == :below
  expect second_of(tab, ".gauges > div", 800, 560) == :beside
  expect shows(tab, "#forecast", 800, 381) and not shows(tab, "#forecast", 800, 380)
  expect shows(tab, "#forecast", 360, 701) and not shows(tab, "#forecast", 360, 700)
}

test "on a phone, held either way, the orchard and the button are both in view" {
  (width, height) = each((360, 640), (844, 390))
  tab = open_tab("/")
  tab.resize(width, height)
  for button in ["Start the night", "Hold to blow"] {
    (box, scene) = (tab.bounding_box(button), tab.bounding_box(css("#scene")))
    expect box.y + box.height <= F64(height) and not box.overlaps(scene) and scene.height > 250.0
    expect not tab.overflows_horizontally(css("html"))
    expect not tab.overflows_horizontally(css(".panel"))
    tab.click(button)
  }
}
