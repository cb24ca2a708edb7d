import test_tabs { BrowserTab, becomes_true, css, role }
import ./rules/samples { ball_of }
import ./testing/court { let_time_run_out, quit, wait_for_turn }
import ./testing/matches { serve, serve_until_returned }
import ./testing/pages { open_on_phone, open_page, open_with_balls, store_balls }
import ./testing/rounds { return_ball, start_round }

with test_tabs

const unsaved = "Your changes couldn't be saved on this device."

// Whether nothing that floats or alerts lies over any part of the court, the call, the keys, Pause
// or Resume.
fn is_uncovered(tab: BrowserTab) -> Bool {
  notices = css("[popover] > *, [role=alert]")
  if tab.texts(notices).is_empty() { return true }
  needed = tab.bounding_boxes(css("#action, .call-bar, .keyboard, [aria-label=Pause], dialog"))
  not tab.bounding_boxes(notices).any(notice => needed.any(part => notice.overlaps(part)))
}

test "with storage full, a phone's keys, letters, clock and call stay in full view" {
  set_time_limit(120s)
  (width, height) = each((320, 568), (390, 664), (390, 844), (844, 390))
  tab = open_on_phone(width, height)
  tab.set_storage_full(true)
  tab.tap("Play Pip")
  serve_until_returned(tab)
  expect is_uncovered(tab) and tab.is_visible(role(:timer))
  parts = tab.bounding_boxes(css("#action, .call-bar, .keyboard button"))
  expect parts.size == 2 + 27
  expect parts.all(part => part.x >= 0.0 and part.x + part.width <= F64(width))
  expect parts.all(part => part.y >= 0.0 and part.y + part.height <= F64(height))

  // A tap fails the test if it can't reach its key.
  tab.tap("Erase")
  for letter in "qwertyuiopasdfghjklzxcvbnm".chars { tab.tap("{letter}") }
  expect tab.has_text(css("#detail"), "XCVBN isn't in the word book.")
  quit(tab)
  expect tab.is_visible(unsaved)
}

test "with storage full, the call, the hint and the point's result can all be read" {
  set_time_limit(120s)
  tab = open_page()
  tab.set_storage_full(true)
  tab.click("Play Pip")
  serve_until_returned(tab)
  expect is_uncovered(tab)
  expect becomes_true(11s, () => tab.has_text(css("#detail"), "Coach: try"))
  expect is_uncovered(tab)
  let_time_run_out(tab)
  expect tab.is_visible("Point to Pip") and tab.has_text(css("#detail"), "Out of time.")
  expect is_uncovered(tab)
}

table Notice  | text: Str {
  failed_save | unsaved
  link_copied | "Link copied"
  bad_link    | "That link doesn't hold a legal rally."
}

// This ends in the lobby, with the notice still showing.
fn bring_up(tab: BrowserTab, notice: Notice) {
  match notice {
    :failed_save => {
      tab.set_storage_full(true)
      tab.tap("Quick")
    }
    :link_copied => {
      tab.visit("/?rally=human-stare-share")
      tab.tap("Copy a link to this rally")
      tab.tap("Try to beat it")
    }
    :bad_link => tab.visit("/?rally=human-stare-stare")
  }
}

test "whatever notice is showing, it covers nothing at any stage of a match or a round" {
  set_time_limit(180s)
  (notice, way_in) = (each(Notice.all), each("Play Pip", "Practice: 1 ball"))
  tab = open_on_phone(390, 664)
  store_balls(tab, [ball_of("leaks leaps")])
  bring_up(tab, notice)
  expect tab.is_visible(notice.text)

  // The notice may be over this button.
  tab.press_in(way_in, "enter")
  expect is_uncovered(tab)
  tab.tap("Pause")
  expect is_uncovered(tab)
  tab.tap("Resume")
  if way_in == "Play Pip" { serve(tab) }
  expect wait_for_turn(tab) and is_uncovered(tab)
  let_time_run_out(tab)
  expect is_uncovered(tab)
  quit(tab)
  expect tab.is_visible(unsaved) == (notice == :failed_save)
}

test "a practice result that couldn't be saved is told of when the round ends" {
  set_time_limit(120s)
  tab = open_with_balls([ball_of("leaks leaps")])
  tab.set_storage_full(true)
  start_round(tab)
  return_ball(tab, "leads")
  expect is_uncovered(tab)
  tab.click("End the round")
  expect tab.is_visible(unsaved)
}
