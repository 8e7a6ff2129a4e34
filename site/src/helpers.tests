import test_tabs { BrowserTab, TestColor, css }
import ./rules/orchard { Orchard }
import ./scene/camera { Camera, Point }

pub fn camera_of(tab: BrowserTab) -> Camera {
  box = tab.bounding_box(css("#scene"))
  Camera(box.width, box.height)
}

pub fn color_at(tab: BrowserTab, point: Point) -> TestColor {
  tab.color_at(css("#scene"), point.x, point.y)
}

// How many of 21 points in the crown of the tree at this spot have a color that passes the test.
pub fn count_in_crown(
  tab: BrowserTab,
  orchard: Orchard,
  spot: Point,
  passes: fn(TestColor) -> Bool,
) -> Int {
  camera = camera_of(tab)
  foot = camera.on_ground(orchard, spot)
  List
    .filled_by(21, i => Point {
      x: foot.x + 0.13 * F64(i % 7 - 3) * camera.scale,
      y: foot.y - (0.75 + 0.17 * F64(i / 7)) * camera.scale,
    })
    .count(point => passes(color_at(tab, point)))
}

pub fn is_pink(color: TestColor) -> Bool {
  color.r > 190 and color.r > color.g + 20 and color.b > color.g
}
