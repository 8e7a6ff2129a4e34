import test_tabs { css, open_tab, wait }
import ./helpers { count_in_crown, is_pink }
import ./rules/orchard { orchards }
import ./scene/camera { Point }

with test_tabs

test "the page opens on a dark sky over the land" {
  tab = open_tab("/")
  wait(100ms)
  sky = tab.color_at(css("#scene"), 900.0, 5.0)
  expect sky.r < 40 and sky.b > sky.r
}

test "at dusk the trees are in blossom, and there are none between the rows" {
  tab = open_tab("/")
  wait(100ms)
  expect count_in_crown(tab, orchards[0], Point { x: 5.0, y: 3.0 }, is_pink) > 10
  expect count_in_crown(tab, orchards[0], Point { x: 9.0, y: 7.0 }, is_pink) == 0
}
