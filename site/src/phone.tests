import test_tabs { BrowserTab, css, wait }
import ./rules/samples { ball_of }
import ./testing/court { let_time_run_out, rally_words, type_word, wait_for_turn }
import ./testing/matches { next_serve, play_first_game, serve_until_returned }
import ./testing/pages { open_on_phone, store_balls, text_of }

with test_tabs

fn start_match_on_phone(width: Int, height: Int) -> BrowserTab {
  tab = open_on_phone(width, height)
  tab.tap("Play Pip")

  // Until then, a tap would be taken for the second half of a double tap.
  wait(500ms)
  tab
}

test "a phone shows the court and all of its own keys, which type and erase" {
  (width, height) = each((360, 640), (800, 380))
  tab = start_match_on_phone(width, height)
  keys = tab.bounding_box(css(".keyboard"))
  expect keys.y + keys.height <= F64(height) and not tab.overflows_horizontally(css("html"))
  expect tab.bounding_box(css("#action")).height > 280.0

  served = tab.texts(css(".serve"))[0]
  tab.tap("q")
  tab.tap("Erase")
  for letter in served.lower_ascii().chars { tab.tap("{letter}") }
  expect text_of(tab, "#headline") == "You hit {served}"
}

test "a phone's one row of words shows which came first" {
  (width, height) = each((360, 640), (800, 380))
  tab = start_match_on_phone(width, height)
  serve_until_returned(tab)
  expect text_of(tab, ".shot-number") == "2 | 1"
}

test "a key counts even if the other thumb is still on the last one" {
  tab = start_match_on_phone(360, 640)
  tab.finger_down("z", 10.0, 10.0, finger: 1)
  tab.finger_down("o", 10.0, 10.0, finger: 2)
  tab.finger_up(finger: 1)
  tab.finger_up(finger: 2)
  for key in ["n", "a", "l"] { tab.tap(key) }
  expect text_of(tab, "#detail") == "ZONAL isn't one of your three serves."
}

type Press = tap | held_thumb | sliding_thumb | mouse | space_bar

// A thumb that's held stays down until the next key has been pressed.
fn press_keys(tab: BrowserTab, keys: [Str], press: Press) {
  for index, key in keys {
    match press {
      :tap => tab.tap(key)
      :held_thumb => {
        tab.finger_down(key, 10.0, 10.0, finger: 1 + index % 2)
        if index > 0 { tab.finger_up(finger: 2 - index % 2) }
        if index == keys.size - 1 { tab.finger_up(finger: 1 + index % 2) }
      }
      :sliding_thumb => {
        tab.finger_down(key, 10.0, 5.0)
        tab.finger_move(key, 20.0, 30.0)
        tab.finger_up()
      }
      :mouse => tab.click(key)
      :space_bar => tab.press_in(key, "space")
    }
  }
}

test "each press of a key counts once, and in order, however it's made" {
  set_time_limit(120s)
  press = each(Press.all)
  tab = start_match_on_phone(360, 640)
  tab.right_click("k")
  press_keys(tab, ["q", "Erase", "j", "a", "p", "Erase", "z", "z", "y"], press)
  expect text_of(tab, "#detail") == "JAZZY isn't one of your three serves."
}

fn call_fits(tab: BrowserTab) -> Bool {
  bar = tab.bounding_box(css(".call-bar"))
  call = tab.bounding_box(css(".call-bar [role=status]"))
  bar.y <= call.y and call.y + call.height <= bar.y + bar.height
}

test "the reason for a refused serve can be read on a small phone" {
  tab = start_match_on_phone(320, 568)
  type_word(tab, "mummy")
  expect call_fits(tab)
}

test "the umpire's words, the keys and the court all fit, at each stage of a point" {
  set_time_limit(120s)
  (width, height) = each((320, 568), (568, 320), (810, 1080))
  tab = start_match_on_phone(width, height)
  expect everything_fits(tab, height)
  type_word(tab, "mummy")
  expect everything_fits(tab, height)
  serve_until_returned(tab)
  expect everything_fits(tab, height)

  // This gets the longest refusal, and then the hint beside it.
  type_word(tab, rally_words(tab)[0])
  wait(11s)
  expect everything_fits(tab, height)
  let_time_run_out(tab)
  expect everything_fits(tab, height)
}

test "a serve from the basket fits with a refusal and the hint" {
  set_time_limit(120s)
  (width, height) = each((320, 568), (568, 320))
  tab = start_match_on_phone(width, height)
  store_balls(tab, [ball_of("leaks leaps", stars: 1)])
  play_first_game(tab)
  expect next_serve(tab) == "leaps" and everything_fits(tab, height)
  type_word(tab, "peals")
  wait(11s)
  expect text_of(tab, "#detail").starts_with("From your basket. PEALS")
  expect everything_fits(tab, height)
}

fn everything_fits(tab: BrowserTab, height: Int) -> Bool {
  parts = tab.bounding_boxes(css(".call-bar, .keyboard"))
  call_fits(tab)
    and parts.all(part => part.y + part.height <= F64(height))
    and not tab.overflows_horizontally(css("html, .call-bar"))
    and tab.bounding_box(css("#action")).height >= F64(height) / 3.0
}

test "a phone's keys return a practice ball, and all of a long list can be scrolled to" {
  set_time_limit(120s)
  (width, height) = each((320, 568), (568, 320), (810, 1080))
  tab = open_on_phone(width, height)
  store_balls(tab, [ball_of("baked bakes bates mates")])
  tab.tap("Practice: 1 ball")
  expect wait_for_turn(tab) and everything_fits(tab, height)
  for letter in "steam".chars { tab.tap("{letter}") }
  wait(4s)
  expect everything_fits(tab, height) and tab.count(css(".returns tbody tr")) == 27
  expect not tab.overflows_horizontally(css(".returns, .returns > div"))

  tab.scroll_by(css(".returns > div:last-child"), 0.0, 2_000.0)
  wait(1s)
  list = tab.bounding_box(css(".returns"))
  last = tab.bounding_box(css("tr", text: "MALES 3 0 22"))
  expect list.y <= last.y and last.y + last.height <= list.y + list.height
  expect list.y + list.height <= tab.bounding_box(css(".call-bar")).y + 1.0
  tab.tap("End the round")
  expect text_of(tab, "dd") == "1 | 0 | 0"
}
