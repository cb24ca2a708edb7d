import test_tabs { BrowserTab, TestColor, becomes_true, css, open_blank_tab, open_tab, role, wait }
import ./rules/dictionary { all_words }

// A low frame rate makes the long waits quick.
pub fn open_page(address: Str = "/") -> BrowserTab {
  tab = open_tab(address)
  tab.set_frame_rate(5)
  tab
}

pub fn open_on_phone(width: Int, height: Int) -> BrowserTab {
  tab = open_blank_tab()
  tab.add_touch_screen()
  tab.resize(width, height)
  tab.visit("/")
  tab.set_frame_rate(5)
  tab
}

pub fn start_match() -> BrowserTab {
  tab = open_page()
  tab.click("Play Pip")
  tab
}

pub fn choose_in_another_tab(opponent: Str, pace: Str) {
  other = open_page()
  other.click(css("button", showing: opponent))
  other.click(pace)
  other.close()
}

pub fn text_of(tab: BrowserTab, selector: Str) -> Text { tab.texts(css(selector)).join(" | ") }

pub fn type_word(tab: BrowserTab, text: Str) {
  for letter in text.chars { tab.press("{letter}") }
}

// The listed rally's words, from the serve onward.
pub fn rally_words(tab: BrowserTab) -> List<Text> {
  tab.texts(css(".rally .letters")).map(text => text.replace(" ", "").lower_ascii()).reversed()
}

pub fn serve(tab: BrowserTab) { type_word(tab, tab.texts(css(".serve"))[0].lower_ascii()) }

// Waits until the person has a ball to return, which gives true, or until the point is over.
pub fn wait_for_turn(tab: BrowserTab) -> Bool {
  expect becomes_true(10s, () => tab.count(css("[role=timer], .call-bar .primary")) > 0)
  tab.count(role(:timer)) > 0
}

// Serves until the computer gets a ball back.
pub fn serve_until_returned(tab: BrowserTab) {
  loop {
    serve(tab)
    if wait_for_turn(tab) { return }
    tab.click("Next point")
  }
}

// Plays a match's first rally, and gives its words as soon as there are enough. If the last is the
// person's, it has been accepted but not yet hit.
pub fn play_shots(tab: BrowserTab, count: Int) -> List<Text> {
  var played: List<Text> = [tab.texts(css(".serve"))[0].lower_ascii()]
  serve(tab)
  while played.size < count {
    expect wait_for_turn(tab)
    played = rally_words(tab)
    if played.size == count { break }

    // The reply with the most returns is the likeliest to keep the rally going.
    reply = ordinary_returns(played).max_by(word => ordinary_returns(played + [copy word]).size)
      else panic("the rally ran out of words")
    type_word(tab, reply)
    played.push(reply)
  }

  played
}

pub fn quit(tab: BrowserTab) {
  tab.click("Pause")
  tab.click(css("dialog button", showing: "Quit"))
}

pub fn let_time_run_out(tab: BrowserTab) {
  while tab.count(role(:timer)) > 0 { wait(2s) }
  wait(1s)
}

pub fn changed_lanes(from: Str, to: Str) -> List<Int> {
  [0, 1, 2, 3, 4].filter(i => from[i] != to[i])
}

pub fn ordinary_returns(played: [Text]) -> List<Text> {
  ball = played[played.size - 1]
  all_words
    .map(entry => Text(entry))
    .filter(entry => changed_lanes(ball, entry).size == 1 and not played.has(entry))
}

// The color of the action at a point in a lane. `down` and `lift` are shares of the canvas's
// height. This works out the perspective for itself, so that it doesn't share a mistake with the
// camera.
fn color_in_lane(tab: BrowserTab, lane: Int, down: F64, lift: F64 = 0.0) -> TestColor {
  box = tab.bounding_box(css("#action"))
  lane_width = box.height * (0.07 + 0.13 * down)
  x = box.width / 2.0 + (F64(lane) - 2.28) * lane_width
  tab.color_at(css("#action"), x, box.height * (down - lift))
}

// These are clear of the players, who would otherwise be taken for a lit lane.
pub const far_court = 0.4
pub const near_court = 0.66

pub fn lit_lanes(tab: BrowserTab, down: F64) -> List<Int> {
  [0, 1, 2, 3, 4].filter(lane => color_in_lane(tab, lane, down).a > 100)
}

// The lanes that have a typed letter below the net.
pub fn typed_lanes(tab: BrowserTab) -> List<Int> {
  dark = TestColor { r: 0x10, g: 0x1a, b: 0x2b, a: 0xff }
  [0, 1, 2, 3, 4].filter(lane => color_in_lane(tab, lane, 0.575, lift: -0.04) == dark)
}

// The lanes whose letter on the net isn't white.
pub fn colored_letters(tab: BrowserTab) -> List<Int> {
  white = TestColor { r: 0xff, g: 0xfd, b: 0xf4, a: 0xff }
  [0, 1, 2, 3, 4].filter(lane => color_in_lane(tab, lane, 0.575, lift: 0.065) != white)
}

// The color of the court's surface, as "#2f74b5" is written.
pub fn court_color(tab: BrowserTab) -> Text {
  box = tab.bounding_box(css("#stadium"))
  color = tab.color_at(css("#stadium"), box.width / 2.0, box.height * 0.65)
  "#{color.r.hex(2)}{color.g.hex(2)}{color.b.hex(2)}"
}
