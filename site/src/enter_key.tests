import test_tabs { BrowserTab, css, role, wait }
import ./rules/samples { ball_of, served_balls }
import ./testing/court { let_time_run_out, type_word }
import ./testing/matches { play_out_point, serve_until_returned, start_match }
import ./testing/pages { open_on_phone, open_with_balls, store_balls, text_of }
import ./testing/pointers { Pointer }
import ./testing/rounds { return_ball, start_round }

with test_tabs

test "Enter starts the next point after a click on the court" {
  tab = start_match()
  serve_until_returned(tab)
  let_time_run_out(tab)
  tab.click(css("#action"))
  tab.press("enter")
  expect text_of(tab, "#headline") == "Your serve"
}

test "Enter after a refused serve doesn't turn the sound back on" {
  tab = start_match()
  tab.click("Mute")
  type_word(tab, "zebra")
  tab.press("enter")
  expect tab.attribute("Mute", "aria-pressed") == "true"
}

test "whatever was clicked last, Enter after a word does nothing until the next point is offered" {
  set_time_limit(120s)
  clicked = each(Text("Mute"), Text("Pause"), css("#action"))
  tab = start_match()
  expect enter_does_nothing(tab, clicked)
  serve_until_returned(tab)
  expect enter_does_nothing(tab, clicked)
  while tab.count(role(:timer)) > 0 { wait(400ms) }
  expect enter_does_nothing(tab, clicked)
  wait(1s)
  expect not enter_does_nothing(tab, clicked)
  expect text_of(tab, "#headline") == "Your serve"
}

fn enter_does_nothing(tab: BrowserTab, clicked: Str) -> Bool {
  tab.click(clicked)
  if clicked == "Pause" { tab.press("escape") }
  type_word(tab, "zebra")
  before = tab.screen()
  tab.press("enter")
  tab.screen() == before
}

test "Enter presses a button that the keyboard has gone to since the last letter" {
  tab = start_match()
  type_word(tab, "qq")
  served = tab.texts(css(".serve"))[1]
  tab.press_in(served, "enter")
  expect text_of(tab, "#headline") == "You hit {served}"
  tab.press_in("Pause", "enter")
  expect tab.is_visible("Play is suspended")
}

test "Enter starts the next point after a click on Mute, or on Pause and Resume" {
  set_time_limit(120s)
  tab = start_match()
  play_out_point(tab)
  tab.click("Mute")
  tab.press("enter")
  expect tab.attribute("Mute", "aria-pressed") == "true"
  expect text_of(tab, "#headline") == "Your serve"

  play_out_point(tab)
  tab.click("Pause")
  tab.click("Resume")
  tab.press("enter")
  expect text_of(tab, "#headline") == "Your serve" and not tab.is_visible("Play is suspended")
}

fn finish_first_ball() -> BrowserTab {
  tab = open_with_balls([ball_of("leaks leaps"), ball_of("stare share")])
  start_round(tab)
  return_ball(tab, "leads")
  tab
}

test "Enter feeds the next ball after a click on Mute" {
  set_time_limit(120s)
  tab = finish_first_ball()
  tab.click("Mute")
  tab.press("enter")
  expect tab.attribute("Mute", "aria-pressed") == "true"
  expect text_of(tab, "#ball-number") == "Ball 2 of 2"
}

test "Enter switches the sound, and starts nothing, once Tab has reached Mute" {
  set_time_limit(120s)
  tab = start_match()
  play_out_point(tab)
  tab.click("Mute")
  for _ in 0..5 {
    if not tab.is_focused("Mute") { tab.press("shift+tab") }
  }

  tab.press("enter")
  expect tab.attribute("Mute", "aria-pressed") == "false" and tab.is_visible("Next point")
}

// Presses a control, and leaves any pause that it began.
fn press_and_return(tab: BrowserTab, target: Str, pointer: Pointer) {
  for next in [target, "Resume"] {
    if tab.is_visible(next) { pointer.press(tab, next) }
  }
}

test "whatever is clicked or tapped between points or balls, Enter still goes on" {
  set_time_limit(180s)
  (pointer, is_match) = (each(Pointer.all), each(true, false))
  tab = open_on_phone(390, 664)
  store_balls(tab, served_balls(6))
  tab.click("Quick")
  tab.click(if is_match { "Play Pip" } else { "Practice: 6 balls" })
  below_panel = if is_match { Text("q") } else { css(".returns h2") }
  for target in [Text("Mute"), Text("Pause"), css(".rally ol"), css("#headline"), below_panel] {
    play_out_point(tab)
    press_and_return(tab, target, pointer)
    tab.press("enter")
    expect tab.count(css(".call-bar .primary, dialog")) == 0
  }

  expect tab.attribute("Mute", "aria-pressed") == "true"
}

test "a button that Tab has reached still takes Enter after other buttons are clicked or tapped" {
  set_time_limit(120s)
  pointer = each(Pointer.all)
  tab = open_on_phone(390, 664)
  tab.press("enter")
  offer = tab.texts(css(".serve"))[1]
  tab.focus(offer)
  for target in ["Mute", "Pause", "q", "Erase"] { press_and_return(tab, target, pointer) }
  tab.press("enter")
  expect text_of(tab, "#headline") == "You hit {offer}"
}
