// Reading back what the canvases show.
import test_tabs { BrowserTab, TestColor, css }

// The color of the action at a point in a lane. `down` and `lift` are shares of the canvas's
// height. This works out the perspective for itself, so that it doesn't share a mistake with the
// camera.
fn color_in_lane(tab: BrowserTab, lane: Int, down: F64, lift: F64 = 0.0) -> TestColor {
  box = tab.bounding_box(css("#action"))
  lane_width = box.height * (0.07 + 0.13 * down)
  x = box.width / 2.0 + (F64(lane) - 2.28) * lane_width
  tab.color_at(css("#action"), x, box.height * (down - lift))
}

// These are clear of the players, who would otherwise be taken for a lit lane.
pub const far_court = 0.4
pub const near_court = 0.66

pub fn lit_lanes(tab: BrowserTab, down: F64) -> List<Int> {
  [0, 1, 2, 3, 4].filter(lane => color_in_lane(tab, lane, down).a > 100)
}

// The lanes that have a typed letter below the net.
pub fn typed_lanes(tab: BrowserTab) -> List<Int> {
  dark = TestColor { r: 0x10, g: 0x1a, b: 0x2b, a: 0xff }
  [0, 1, 2, 3, 4].filter(lane => color_in_lane(tab, lane, 0.575, lift: -0.04) == dark)
}

// The lanes whose letter on the net isn't white.
pub fn colored_letters(tab: BrowserTab) -> List<Int> {
  white = TestColor { r: 0xff, g: 0xfd, b: 0xf4, a: 0xff }
  [0, 1, 2, 3, 4].filter(lane => color_in_lane(tab, lane, 0.575, lift: 0.065) != white)
}

// The color of the court's surface, as "#2f74b5" is written.
pub fn court_color(tab: BrowserTab) -> Text {
  box = tab.bounding_box(css("#stadium"))
  color = tab.color_at(css("#stadium"), box.width / 2.0, box.height * 0.65)
  "#{color.r.hex(2)}{color.g.hex(2)}{color.b.hex(2)}"
}
