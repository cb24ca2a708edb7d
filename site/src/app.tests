import test_tabs { css, open_tab, wait }
import ./rules/samples { served_balls }
import ./rules/working_out { first_return_run }
import ./testing/court { let_time_run_out, rally_words }
import ./testing/matches { serve_until_returned, start_match }
import ./testing/pages { open_page, open_with_balls, text_of }
import ./testing/pixels { colored_letters, court_color, far_court, lit_lanes, near_court }
import ./testing/rounds { start_round }

with test_tabs

test "the first court is blue" {
  tab = open_tab("/")
  wait(100ms)
  expect court_color(tab) == "#2f74b5"
}

test "the exhibition colors each changed letter, and lights its lane on the receiver's side" {
  tab = open_tab("/")
  tab.set_frame_rate(10)

  // The computer turns SCORE into STORE.
  wait(2400ms)
  expect colored_letters(tab) == [1]
  expect lit_lanes(tab, near_court) == [1] and lit_lanes(tab, far_court) == []

  // The person turns that into STARE.
  wait(1100ms)
  expect colored_letters(tab) == [2]
  expect lit_lanes(tab, near_court) == [] and lit_lanes(tab, far_court) == [2]
}

test "the chosen opponent and pace are remembered, and are the ones played" {
  tab = open_page()
  expect text_of(tab, ".paces small") == "20 seconds if you needn't move, 8 to cross the court."
  tab.click(css("button", showing: "Lexi"))
  tab.click("Relaxed")
  expect tab.stored(:local, "profile")
    == `{"level":"legend","pace":"relaxed","wants_hints":true,"is_muted":false,"beaten":[],`
      + `"best_rally":""}`
  tab.reload()
  expect text_of(tab, ".paces small") == "40 seconds if you needn't move, 16 to cross the court."
  tab.click("Play Lexi")
  expect text_of(tab, ".line small") == "Legend · 4,930 words | Challenger · 4,930 words"
  serve_until_returned(tab)
  run = first_return_run(rally_words(tab))
  expect text_of(tab, "[role=timer]") == "{40 - 6 * run} s"
}

test "the lobby doesn't round up the time that Quick gives" {
  tab = open_page()
  tab.click("Quick")
  expect text_of(tab, ".paces small") == "12 seconds if you needn't move, 4.8 to cross the court."
}

test "each opponent shows its level and the size of its vocabulary" {
  expect open_page().texts(css(".opponents small"))
    == ["Rookie · 1,216 words", "Club · 2,248 words", "Pro · 3,563 words", "Legend · 4,930 words"]
}

test "muting is remembered" {
  tab = start_match()
  expect tab.attribute("Mute", "aria-pressed") == "false"
  tab.click("Mute")
  tab.reload()
  tab.click("Play Pip")
  expect tab.attribute("Mute", "aria-pressed") == "true"
}

test "the word book finds a word and its level" {
  tab = open_page()
  tab.click("Word book")
  tab.type(css("dialog input[type=search]"), "deuce")
  wait(1s)
  expect text_of(tab, "tbody tr") == "deuce Pro"
}

test "the rules open and close" {
  tab = open_page()
  tab.click("How to play")
  expect tab.is_visible("Between the legs") and tab.is_visible("Practice what you missed")
  expect tab.has_text(css("dialog"), "serves the first starred word in your basket")
  expect tab.bounding_box(css("dialog h2")).y > tab.bounding_box(css("dialog")).y
  tab.click("Got it")
  expect not tab.is_visible("Between the legs")
}

test "random clicks, keys and reloads never break the page" {
  set_time_limit(120s)
  start_match().run_random_steps(60)
}

test "random clicks, keys and reloads never break a round of practice" {
  set_time_limit(120s)
  tab = open_with_balls(served_balls(3))
  start_round(tab)
  let_time_run_out(tab)
  tab.run_random_steps(40)
}
