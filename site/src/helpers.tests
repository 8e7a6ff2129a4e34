// The tests' helpers, which work the page, run the rules alone, read the canvas, and ask what's in
// view.
import json
import test_tabs { BoundingBox, BrowserTab, TestColor, css, open_blank_tab, wait }
import ./rules/night { Night }
import ./rules/orchard { Orchard }
import ./rules/spring { Spring }
import ./scene/camera { Camera, Point }

pub const phone = (360, 740)

// At four frames a second, each frame is five ticks. A calm page has no flying petals or streaks,
// which could land on a pixel that a test reads.
pub fn open_page(
  size: (Int, Int) = (1280, 800),
  has_touch: Bool = false,
  is_calm: Bool = true,
) -> BrowserTab {
  tab = open_blank_tab()
  if has_touch { tab.add_touch_screen() }
  tab.resize(size.0, size.1)
  tab.set_reduced_motion(is_calm)
  tab.set_frame_rate(4)
  tab.visit("/")
  tab
}

pub const chosen_orchard = ".orchards [aria-pressed=true]"

pub fn choose_orchard(tab: BrowserTab, name: Str) { tab.click(css(".orchards span", text: name)) }

pub fn choose_spring(tab: BrowserTab, name: Str) {
  tab.click("Whole spring")
  choose_orchard(tab, name)
}

pub fn start_night(name: Str = "Home Hollow", is_calm: Bool = false) -> BrowserTab {
  tab = open_page(is_calm: is_calm)
  choose_orchard(tab, name)
  tab.click("Start the night")
  tab
}

// Opens the dusk that the orchard's spring has reached. It's on a phone, whose small canvas is the
// quickest to paint.
pub fn open_spring(name: Str = "Home Hollow") -> BrowserTab {
  tab = open_page(size: phone)
  choose_spring(tab, name)
  tab
}

// The page hears of this as it would of another tab's sunrise.
pub fn save_spring(tab: BrowserTab, name: Str, spring: Spring, is_heard: Bool = true) {
  text = json.object().put("by_orchard", Map.of([spring], it => (Text(name), it))).finish()
  tab.store(:unsent, "springs", text, is_heard: is_heard)
}

// Plays from dusk until full day, never holding, or in the rhythm of `in_rhythm`.
pub fn play_night(tab: BrowserTab, is_in_rhythm: Bool = false) {
  tab.click("Start the night")
  wait(13500ms)
  for _ in 0..15 {
    if is_in_rhythm { tab.key_down("space") }
    wait(1s)
    if is_in_rhythm { tab.key_up("space") }
    wait(3s)
  }

  wait(4s)
}

pub const at_pink_bud = "Pink Bud, night 1 of 3 Frost point −3°. 2,400 blossoms left."

pub fn at_full_bloom(blossoms: Str) -> Text {
  "Full Bloom, night 2 of 3 Frost point −2°. {blossoms} blossoms left."
}

pub fn at_petal_fall(blossoms: Str) -> Text {
  "Petal Fall, night 3 of 3 Frost point −1°. {blossoms} blossoms left."
}

pub fn text_of(tab: BrowserTab, selector: Str) -> Text { tab.texts(css(selector)).join("|") }

// Runs the rules alone, for spells of so many seconds with the fan held or not.
pub fn night_after(orchard: Orchard, spells: [(Int, Bool)]) -> Night {
  var night = Night(orchard)
  for (seconds, is_held) in spells {
    for _ in 0..20 * seconds { night.advance(is_held) }
  }

  night
}

// The first press is at 13.5 s, and then it's 1 s down and 3 s up.
pub fn in_rhythm(tick: Int) -> Bool { tick >= 270 and (tick - 270) % 80 < 20 }

// Runs the rules alone for a spring's next night, in that rhythm or never holding.
pub fn next_sunrise(spring: Spring, orchard: Orchard, is_in_rhythm: Bool = false) -> Night {
  var night = spring.dusk(orchard)
  while not night.is_over() { night.advance(is_in_rhythm and in_rhythm(night.tick())) }
  night
}

pub fn spring_after(nights: Int, orchard: Orchard, is_in_rhythm: Bool = false) -> Spring {
  var spring = Spring()
  for _ in 0..nights {
    spring.finish(next_sunrise(spring, orchard, is_in_rhythm: is_in_rhythm))
  }

  spring
}

// The canvas's size on phones held either way, at dusk and at night, and on larger screens.
pub const canvas_sizes = [
  (320.0, 250.0), (360.0, 280.0), (360.0, 326.0), (360.0, 395.0), (412.0, 570.0), (368.0, 360.0),
  (572.0, 390.0), (768.0, 680.0), (998.0, 650.0), (1552.0, 1080.0),
]

pub fn camera_of(tab: BrowserTab) -> Camera {
  box = tab.bounding_box(css("#scene"))
  Camera(box.width, box.height)
}

pub fn color_at(tab: BrowserTab, point: Point) -> TestColor {
  tab.color_at(css("#scene"), point.x, point.y)
}

// How many of 21 points in the crown of the tree at this spot have a color that passes the test.
pub fn count_in_crown(
  tab: BrowserTab,
  orchard: Orchard,
  spot: Point,
  passes: fn(TestColor) -> Bool,
) -> Int {
  camera = camera_of(tab)
  foot = camera.on_ground(orchard, spot)
  List
    .filled_by(21, i => Point {
      x: foot.x + 0.13 * F64(i % 7 - 3) * camera.scale,
      y: foot.y - (0.75 + 0.17 * F64(i / 7)) * camera.scale,
    })
    .count(point => passes(color_at(tab, point)))
}

pub fn is_pink(color: TestColor) -> Bool {
  color.r > 190 and color.r > color.g + 20 and color.b > color.g
}

pub fn is_peach(color: TestColor) -> Bool { color.r > 200 and color.r > color.g > color.b + 30 }

pub fn is_icy(color: TestColor) -> Bool { color.b > 220 and color.b > color.r + 90 }

// This is the weakest of three ways to ask whether a part can be seen. It compares just two boxes,
// so something else may still cover the part or cut it off.
pub fn is_box_inside(tab: BrowserTab, selector: Str, within: Str) -> Bool {
  is_inside(tab.bounding_box(css(selector)), tab.bounding_box(css(within)))
}

fn is_inside(box: BoundingBox, frame: BoundingBox) -> Bool {
  box.x >= frame.x
    and box.y >= frame.y
    and box.x + box.width <= frame.x + frame.width
    and box.y + box.height <= frame.y + frame.height
}

// This is stronger, and quick enough for many layouts. No two of the parts overlap, and each is
// inside every box of the panel that might scroll it or cut it off.
pub fn expect_boxes_clear(tab: BrowserTab, parts: Str) {
  boxes = tab.bounding_boxes(css(parts))
  for i, box in boxes { expect boxes[..i].filter(other => other.overlaps(box)) == [] }
  for frame in [".game", ".panel", ".scrolls", ".orchards"] {
    inner = css("{frame} :is({parts})")
    if not tab.is_visible(inner) { continue }
    room = tab.bounding_box(css(frame))
    expect (frame, tab.bounding_boxes(inner).filter(box => not is_inside(box, room))) == (frame, [])
  }
}

// This is the strongest, and it's slow. Each part is whole, covered by nothing at all, and there
// without scrolling. Pointing at a place fails if something else is there, and moves the part if it
// had to be scrolled to.
pub fn expect_in_view(tab: BrowserTab, selectors: [Str]) {
  for selector in selectors {
    box = tab.bounding_box(css(selector))
    (middle, level) = (box.width / 2.0, box.height / 2.0)
    for (x, y) in [
      (middle, 1.0),
      (middle, box.height - 1.0),
      (1.0, level),
      (box.width - 1.0, level),
    ] {
      tab.point_at(css(selector), x, y)
    }

    expect (selector, tab.bounding_box(css(selector))) == (selector, box)
  }
}
