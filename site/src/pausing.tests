import test_tabs { BrowserTab, css, wait }
import ./rules/samples { ball_of }
import ./rules/working_out { ordinary_returns }
import ./testing/court { let_time_run_out, rally_words, type_word }
import ./testing/matches { serve, serve_until_returned, start_match }
import ./testing/pages { open_with_balls, text_of }
import ./testing/rounds { stars_shown, start_round }

with test_tabs

test "a pause stops the clock and the keys, and keeps a half-typed word" {
  set_time_limit(120s)
  tab = start_match()
  serve_until_returned(tab)
  reply = ordinary_returns(rally_words(tab))[0]
  time_left = text_of(tab, "[role=timer]")
  type_word(tab, reply[..2])
  tab.press("escape")
  type_word(tab, "qq")
  wait(25s)
  tab.press("escape")
  expect text_of(tab, "[role=timer]") == time_left
  type_word(tab, reply[2..])
  expect text_of(tab, "#headline") == "You hit {reply.upper_ascii()}"
}

test "Escape pauses even if it's held long enough to repeat" {
  tab = start_match()
  serve(tab)
  hold(tab, "escape", 1)
  expect tab.is_visible("Play is suspended")
}

test "a key pauses or resumes just once, however long it's held" {
  set_time_limit(120s)
  key = each("enter", "space", "escape")
  tab = start_match()
  serve(tab)
  tab.focus("Pause")
  for repeats in 0..4 {
    hold(tab, key, repeats)
    expect tab.is_visible("Play is suspended")
    hold(tab, key, repeats)
    expect not tab.is_visible("Play is suspended")
  }
}

fn hold(tab: BrowserTab, key: Str, repeats: Int) {
  tab.key_down(key)
  for _ in 0..repeats { tab.key_repeat(key) }
  tab.key_up(key)
}

test "Escape pauses wherever the pointer is resting" {
  set_time_limit(120s)
  tab = start_match()
  serve(tab)
  tab.hover(each(Text("Pause"), Text("Mute"), css("#action")))
  wait(1s)
  tab.press("escape")
  expect tab.is_visible("Play is suspended")
}

test "leaving the tab pauses a rally" {
  tab = start_match()
  serve(tab)
  tab.hide()
  tab.show()
  expect tab.is_visible("Play is suspended")
}

fn pauses_on_losing_focus(tab: BrowserTab) -> Bool {
  tab.hide()
  tab.show()
  tab.is_visible("Play is suspended")
}

test "losing the focus pauses a match only during a rally, though Escape pauses a serve's choice" {
  set_time_limit(120s)
  tab = start_match()
  expect not pauses_on_losing_focus(tab)
  tab.press("escape")
  expect tab.is_visible("Play is suspended")
  tab.click("Resume")
  serve_until_returned(tab)
  expect pauses_on_losing_focus(tab)
  tab.click("Resume")
  let_time_run_out(tab)
  expect tab.is_visible("Next point") and not pauses_on_losing_focus(tab)
}

test "Enter after a word doesn't press the button that has the focus" {
  tab = start_match()
  tab.click("Pause")
  expect tab.is_visible("Play is suspended")
  tab.click("Resume")
  serve(tab)
  tab.press("enter")
  expect not tab.is_visible("Play is suspended")
}

test "nothing is left over from a match that was quit" {
  tab = start_match()
  type_word(tab, "qq")
  tab.click("Pause")
  tab.click("Quit the match")
  tab.click("Play Pip")
  serve(tab)
  wait(1200ms)
  expect rally_words(tab).size == 1
}

test "practice pauses as a match does, and the pause brings no hint nearer" {
  set_time_limit(120s)
  tab = open_with_balls([ball_of("leaks leaps")])
  start_round(tab)
  type_word(tab, "le")
  if each(true, false) {
    tab.press("escape")
  } else {
    tab.hide()
    tab.show()
  }

  type_word(tab, "qq")
  wait(20s)
  tab.click("Resume")
  expect text_of(tab, "[role=timer]") == "17 s"
  type_word(tab, "ads")
  expect text_of(tab, "#headline") == "You hit LEADS" and stars_shown(tab) == 1
}
