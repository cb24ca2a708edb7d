import test_tabs { BrowserTab, css, role, wait }
import ./helpers { let_time_run_out, serve_until_returned, start_match, text_of, type_word }
import ./practice_helpers { open_with_balls, play_out_point, return_ball, start_round }
import ./rules/helpers as samples { ball_of }

with test_tabs

test "Enter starts the next point after a click on the court" {
  tab = start_match()
  serve_until_returned(tab)
  let_time_run_out(tab)
  tab.click(css("#action"))
  tab.press("enter")
  expect text_of(tab, "#headline") == "Your serve"
}

test "Enter after a refused serve doesn't turn the sound back on" {
  tab = start_match()
  tab.click("Mute")
  type_word(tab, "zebra")
  tab.press("enter")
  expect tab.attribute("Mute", "aria-pressed") == "true"
}

test "whatever was clicked last, Enter after a word does nothing until the next point is offered" {
  set_time_limit(120s)
  clicked = each(Text("Mute"), Text("Pause"), css("#action"))
  tab = start_match()
  expect enter_does_nothing(tab, clicked)
  serve_until_returned(tab)
  expect enter_does_nothing(tab, clicked)
  while tab.count(role(:timer)) > 0 { wait(400ms) }
  expect enter_does_nothing(tab, clicked)
  wait(1s)
  expect not enter_does_nothing(tab, clicked)
  expect text_of(tab, "#headline") == "Your serve"
}

fn enter_does_nothing(tab: BrowserTab, clicked: Str) -> Bool {
  tab.click(clicked)
  if clicked == "Pause" { tab.press("escape") }
  type_word(tab, "zebra")
  before = tab.screen()
  tab.press("enter")
  tab.screen() == before
}

test "Enter presses a button that the keyboard has gone to since the last letter" {
  tab = start_match()
  type_word(tab, "qq")
  served = tab.texts(css(".serve"))[1]
  tab.press_in(served, "enter")
  expect text_of(tab, "#headline") == "You hit {served}"
  tab.press_in("Pause", "enter")
  expect tab.is_visible("Play is suspended")
}

test "Enter starts the next point after a click on Mute, or on Pause and Resume" {
  set_time_limit(120s)
  tab = start_match()
  play_out_point(tab)
  tab.click("Mute")
  tab.press("enter")
  expect tab.attribute("Mute", "aria-pressed") == "true"
  expect text_of(tab, "#headline") == "Your serve"

  play_out_point(tab)
  tab.click("Pause")
  tab.click("Resume")
  tab.press("enter")
  expect text_of(tab, "#headline") == "Your serve" and not tab.is_visible("Play is suspended")
}

fn finish_first_ball() -> BrowserTab {
  tab = open_with_balls([ball_of("leaks leaps"), ball_of("stare share")])
  start_round(tab)
  return_ball(tab, "leads")
  tab
}

test "Enter feeds the next ball after a click on Mute" {
  tab = finish_first_ball()
  tab.click("Mute")
  tab.press("enter")
  expect tab.attribute("Mute", "aria-pressed") == "true"
  expect text_of(tab, "#ball-number") == "Ball 2 of 2"
}

test "Enter switches the sound, and starts nothing, once Tab has reached Mute" {
  set_time_limit(120s)
  tab = start_match()
  play_out_point(tab)
  tab.click("Mute")
  for _ in 0..5 {
    if not tab.is_focused("Mute") { tab.press("shift+tab") }
  }

  tab.press("enter")
  expect tab.attribute("Mute", "aria-pressed") == "false" and tab.is_visible("Next point")
}
