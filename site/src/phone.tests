import test_tabs { BrowserTab, css, open_blank_tab }
import ./helpers { text_of }

with test_tabs

fn start_match_on_phone(width: Int, height: Int) -> BrowserTab {
  tab = open_blank_tab()
  tab.add_touch_screen()
  tab.resize(width, height)
  tab.visit("/")
  tab.set_frame_rate(5)
  tab.tap("Play Pip")
  tab
}

test "a phone shows the court and all of its own keys, which type and erase" {
  (width, height) = each((360, 640), (800, 380))
  tab = start_match_on_phone(width, height)
  keys = tab.bounding_box(css(".keyboard"))
  expect keys.y + keys.height <= F64(height) and not tab.overflows_horizontally(css("html"))
  expect tab.bounding_box(css("#action")).height > 280.0

  served = tab.texts(css(".serve"))[0]
  tab.tap("q")
  tab.tap("Erase")
  for letter in served.lower_ascii().chars { tab.tap("{letter}") }
  expect text_of(tab, "#headline") == "You hit {served}"
}

test "a key counts even if the other thumb is still on the last one" {
  tab = start_match_on_phone(360, 640)
  tab.finger_down("z", 10.0, 10.0, finger: 1)
  tab.finger_down("o", 10.0, 10.0, finger: 2)
  tab.finger_up(finger: 1)
  tab.finger_up(finger: 2)
  for key in ["n", "a", "l"] { tab.tap(key) }
  expect text_of(tab, "#detail") == "ZONAL isn't one of your three serves."
}
