import test_tabs { css, open_blank_tab }
import ./helpers { text_of }

with test_tabs

test "a phone shows the court and all of its own keys, which type and erase" {
  (width, height) = each((360, 640), (800, 380))
  tab = open_blank_tab()
  tab.add_touch_screen()
  tab.resize(width, height)
  tab.visit("/")
  tab.tap("Play Pip")
  keys = tab.bounding_box(css(".keyboard"))
  expect keys.y + keys.height <= F64(height) and not tab.overflows_horizontally(css("html"))
  expect tab.bounding_box(css("#action")).height > 280.0

  served = tab.texts(css(".serve"))[0]
  tab.tap("q")
  tab.tap("Erase")
  for letter in served.lower_ascii().chars { tab.tap("{letter}") }
  expect text_of(tab, "#headline") == "You hit {served}"
}
