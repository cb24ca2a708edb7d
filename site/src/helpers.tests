import test_tabs { BrowserTab, TestColor, css }

// The color of the action at a point in a lane. `down` and `lift` are shares of the canvas's
// height. This works out the perspective for itself, so that it doesn't share a mistake with the
// camera.
fn color_in_lane(tab: BrowserTab, lane: Int, down: F64, lift: F64 = 0.0) -> TestColor {
  box = tab.bounding_box(css("#action"))
  lane_width = box.height * (0.07 + 0.13 * down)
  x = box.width / 2.0 + (F64(lane) - 2.33) * lane_width
  tab.color_at(css("#action"), x, box.height * (down - lift))
}

pub const far_court = 0.4
pub const near_court = 0.72

pub fn lit_lanes(tab: BrowserTab, down: F64) -> List<Int> {
  [0, 1, 2, 3, 4].filter(lane => color_in_lane(tab, lane, down).a > 100)
}

// The lanes whose letter on the net isn't white.
pub fn colored_letters(tab: BrowserTab) -> List<Int> {
  white = TestColor { r: 0xff, g: 0xfd, b: 0xf4, a: 0xff }
  [0, 1, 2, 3, 4].filter(lane => color_in_lane(tab, lane, 0.575, lift: 0.065) != white)
}
