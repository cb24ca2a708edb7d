import test_tabs { BrowserTab, becomes_true, css, role }
import ./helpers { let_time_run_out, open_on_phone, open_page, quit, serve_until_returned }

with test_tabs

const unsaved = "Your changes couldn't be saved on this device."

// Whether no notice or toast lies over any part of the court, the call, the keys or Pause.
fn is_uncovered(tab: BrowserTab) -> Bool {
  notices = css("#notices > *, .toast")
  if tab.texts(notices).is_empty() { return true }
  needed = tab.bounding_boxes(css("#action, .call-bar, .keyboard button, [aria-label=Pause]"))
  not tab.bounding_boxes(notices).any(notice => needed.any(part => notice.overlaps(part)))
}

test "with storage full, a phone's keys, letters, clock and call stay in full view" {
  set_time_limit(120s)
  (width, height) = each((320, 568), (390, 664), (390, 844), (844, 390))
  tab = open_on_phone(width, height)
  tab.set_storage_full(true)
  tab.tap("Play Pip")
  serve_until_returned(tab)
  expect is_uncovered(tab) and tab.is_visible(role(:timer))
  parts = tab.bounding_boxes(css("#action, .call-bar, .keyboard button"))
  expect parts.size == 2 + 27
  expect parts.all(part => part.x >= 0.0 and part.x + part.width <= F64(width))
  expect parts.all(part => part.y >= 0.0 and part.y + part.height <= F64(height))

  // A tap fails the test if it can't reach its key.
  tab.tap("Erase")
  for letter in "qwertyuiopasdfghjklzxcvbnm".chars { tab.tap("{letter}") }
  expect tab.has_text(css("#detail"), "XCVBN isn't in the word book.")
  quit(tab)
  expect tab.is_visible(unsaved)
}

test "with storage full, the call, the hint and the point's result can all be read" {
  tab = open_page()
  tab.set_storage_full(true)
  tab.click("Play Pip")
  serve_until_returned(tab)
  expect is_uncovered(tab)
  expect becomes_true(11s, () => tab.has_text(css("#detail"), "Coach: try"))
  expect is_uncovered(tab)
  let_time_run_out(tab)
  expect tab.is_visible("Point to Pip") and tab.has_text(css("#detail"), "Out of time.")
  expect is_uncovered(tab)
}
