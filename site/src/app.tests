import test_tabs { css, open_tab, wait }

with test_tabs

test "the page opens on a dark sky over the land" {
  tab = open_tab("/")
  wait(100ms)
  sky = tab.color_at(css("#scene"), 900.0, 5.0)
  expect sky.r < 40 and sky.b > sky.r
}
