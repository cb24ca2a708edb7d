import test_tabs { css, role, wait }
import ./rules/working_out { changed_lanes, first_return_run, ordinary_returns }
import ./testing/court { let_time_run_out, rally_words, type_word }
import ./testing/matches { serve, serve_until_returned, start_match }
import ./testing/pages { open_page, text_of }
import ./testing/pixels { colored_letters, far_court, lit_lanes, typed_lanes }

with test_tabs

test "a serve is typed or picked from the three on offer" {
  tab = start_match()
  offers = tab.texts(css(".serve"))
  expect offers.size == 3
  type_word(tab, "zebra")
  expect text_of(tab, "#detail") == "ZEBRA isn't one of your three serves."
  wait(500ms)
  tab.click(offers[2])
  wait(1200ms)
  expect rally_words(tab) == [offers[2].lower_ascii()]
  expect text_of(tab, "#detail") == "It's straight at Pip."
}

test "the clock starts from the length of the run, and a return flies down its letter's lane" {
  tab = start_match()
  serve_until_returned(tab)
  played = rally_words(tab)
  run = first_return_run(played)
  expect tab.texts(role(:timer)) == ["{20 - 3 * run} s"]
  wait(3s)
  expect tab.texts(role(:timer)) == ["{17 - 3 * run} s"]

  reply = ordinary_returns(played)[0]
  type_word(tab, reply.upper_ascii())
  wait(800ms)
  expect rally_words(tab) == played + [reply]
  expect lit_lanes(tab, far_court) == changed_lanes(played[1], reply)
  expect colored_letters(tab) == changed_lanes(played[1], reply)
}

test "a refused word costs only time, and a slip can be erased" {
  tab = start_match()
  serve_until_returned(tab)
  played = rally_words(tab)
  type_word(tab, "qqqqq")
  expect text_of(tab, "#detail") == "QQQQQ isn't in the word book."
  type_word(tab, "zebra")
  expect text_of(tab, "#detail") == "ZEBRA changes more than one letter."
  type_word(tab, played[0])
  expect text_of(tab, "#detail") == "{played[0].upper_ascii()} has been played in this rally."

  reply = ordinary_returns(played)[0]
  for key in ["q", "backspace", "backspace", "7", "ctrl+b", "enter"] { tab.press(key) }
  type_word(tab, reply)
  expect text_of(tab, "#headline") == "You hit {reply.upper_ascii()}"
}

test "running out of time loses the point, and a half-typed word doesn't spoil the next one" {
  tab = start_match()
  serve_until_returned(tab)
  missed = ordinary_returns(rally_words(tab))[0].upper_ascii()
  type_word(tab, "qq")
  let_time_run_out(tab)
  expect text_of(tab, "#headline") == "Point to Pip"
  expect text_of(tab, "#detail").starts_with("Out of time. You could have played {missed}")
  expect text_of(tab, ".points") == "15 | 0"

  type_word(tab, "qq")
  tab.press("enter")
  serve(tab)
  expect text_of(tab, "#headline").starts_with("You hit")
}

test "letters show on the court as they're typed, and a refused word soon clears" {
  tab = start_match()
  type_word(tab, "qqq")
  tab.press("backspace")
  wait(400ms)
  expect typed_lanes(tab) == [0, 1]
  type_word(tab, "qqq")
  wait(1s)
  expect typed_lanes(tab) == []
}

test "the coach gives a hint late in a turn, unless hints are turned off" {
  wants_hints = each(true, false)
  tab = open_page()
  if not wants_hints { tab.click("A hint when half my time is gone") }
  tab.click("Play Pip")
  serve_until_returned(tab)
  expect not text_of(tab, "#detail").starts_with("Coach: try ")
  wait(11s)
  expect text_of(tab, "#detail").starts_with("Coach: try ") == wants_hints
}

test "the hint on the page is the commonest return, less its new letter" {
  tab = start_match()
  serve_until_returned(tab)
  played = rally_words(tab)
  reply = ordinary_returns(played)[0]
  lane = changed_lanes(played[1], reply)[0]
  wait(11s)
  expect text_of(tab, "#detail").lower_ascii() == "coach: try {reply[..lane]}?{reply[lane + 1..]}"
}

test "the coach still speaks after a refused word" {
  tab = start_match()
  serve_until_returned(tab)
  type_word(tab, "qqqqq")
  wait(11s)
  expect text_of(tab, "#detail").contains("Coach: try ")
}

test "nothing that's typed changes what the coach says, and the coach hides no refusal" {
  set_time_limit(120s)
  early = each("", "zebra", "zebraqq")
  tab = start_match()
  serve_until_returned(tab)
  played = rally_words(tab)
  reply = ordinary_returns(played)[0]
  lane = changed_lanes(played[1], reply)[0]
  hint = "coach: try {reply[..lane]}?{reply[lane + 1..]}"

  type_word(tab, early)
  expect not text_of(tab, "#detail").contains("Coach")
  wait(11s)
  for key in ["backspace", "backspace", "q", "q", "q", "q", "q"] {
    tab.press(key)
    expect text_of(tab, "#detail").lower_ascii().ends_with(hint)
  }

  expect text_of(tab, "#detail").lower_ascii() == "qqqqq isn't in the word book. {hint}"
}

test "a key that's held down types one letter" {
  tab = start_match()
  tab.key_down("z")
  tab.key_repeat("z")
  tab.key_up("z")
  type_word(tab, "ebra")
  expect text_of(tab, "#detail") == "ZEBRA isn't one of your three serves."
}

test "a stall in the browser costs only a quarter of a second" {
  tab = start_match()
  serve_until_returned(tab)
  run = first_return_run(rally_words(tab))
  tab.set_frame_rate(1)
  wait(25s)
  expect tab.texts(role(:timer)) == ["{14 - 3 * run} s"]
}
