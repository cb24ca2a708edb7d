// What a round or a match does when another tab changes the basket or the settings.
import test_tabs { wait }
import ./rules/samples { ball_of }
import ./rules/working_out { first_return_run }
import ./testing/court { let_time_run_out, rally_words, type_word, wait_for_turn }
import ./testing/matches { draw_ball, serve_until_returned, start_match }
import ./testing/pages {
  choose_in_another_tab, open_page, open_with_balls, store_balls, stored_balls, text_of,
}
import ./testing/rounds { offers_practice, return_ball, stars_shown, start_round }

with test_tabs

const bride = "prime prize pride bride"

test "a ball that another tab has replaced or removed is returned, but leaves the basket alone" {
  set_time_limit(120s)
  tab = open_with_balls([ball_of("leaks leaps", stars: 1)])
  start_round(tab)
  (words, is_heard) = each(("leads leaps", true), ("leads leaps", false), ("mouth", false))
  balls = [ball_of(bride), ball_of(words)]
  store_balls(tab, balls, is_heard: is_heard)
  return_ball(tab, "leads")
  expect text_of(tab, "#detail").starts_with("Another tab") and stored_balls(tab) == balls
  tab.press("enter")
  expect text_of(tab, "dd") == "1 | 0 | 0"
}

test "a round and a match at once keep each other's changes" {
  set_time_limit(120s)
  practicing = open_with_balls([ball_of("leaks leaps"), ball_of(bride)])
  practicing.click("Relaxed")
  start_round(practicing)
  practicing.click("Pause")
  playing = start_match()
  missed = draw_ball(playing)
  practicing.click("Resume")
  type_word(practicing, "leads")
  let_time_run_out(playing)
  expect stored_balls(playing) == [ball_of(bride), ball_of("leaks leaps", stars: 1), missed]
}

test "two tabs that are fed one ball each earn it a star" {
  set_time_limit(120s)
  tabs = [open_with_balls([ball_of("leaks leaps")]), open_page()]
  for tab in tabs { start_round(tab) }
  type_word(tabs[0], "leads")
  wait(200ms)
  expect stars_shown(tabs[1]) == 1
  return_ball(tabs[1], "leans")
  tabs[1].press("enter")
  expect text_of(tabs[1], "dd") == "1 | 0 | 1" and stored_balls(tabs[0]) == []
}

test "a round starts from what's saved, even if this tab hasn't heard of it" {
  tab = open_with_balls([ball_of("leaks leaps")])
  store_balls(tab, [], is_heard: false)
  tab.click("Practice: 1 ball")
  expect tab.is_visible("Play Pip") and not offers_practice(tab)
}

test "a round keeps the pace and hints that it began with" {
  set_time_limit(120s)
  wants_hints = each(true, false)
  tab = open_with_balls([ball_of(bride), ball_of("leaks leaps")])
  if not wants_hints { tab.click("A hint when half my time is gone") }
  start_round(tab)
  tab.store(:local, "profile", "\{\"pace\":\"relaxed\",\"wants_hints\":{not wants_hints}}")
  return_ball(tab, "bribe")
  tab.press("enter")
  expect wait_for_turn(tab) and text_of(tab, "[role=timer]") == "17 s"
  wait(9s)
  expect text_of(tab, "#detail").starts_with("Coach") == wants_hints
  type_word(tab, "leads")
  expect stars_shown(tab) == Int(not wants_hints)
}

test "a choice in another tab doesn't change the match that's being played" {
  tab = start_match()
  choose_in_another_tab("Serif", "Relaxed")
  serve_until_returned(tab)
  run = first_return_run(rally_words(tab))
  expect text_of(tab, ".line small") == "Rookie · 1,216 words | Challenger · 4,930 words"
  expect text_of(tab, "[role=timer]") == "{20 - 3 * run} s"

  tab.click("Pause")
  tab.click("Quit the match")
  expect tab.is_visible("Play Serif")
}

test "a match's hint goes and comes back as another tab switches hints" {
  set_time_limit(120s)
  tab = start_match()
  other = open_page()
  serve_until_returned(tab)
  wait(11s)
  hint = text_of(tab, "#detail")
  expect hint.starts_with("Coach: try")
  other.click("A hint when half my time is gone")
  wait(200ms)
  expect not text_of(tab, "#detail").contains("Coach")
  other.click("A hint when half my time is gone")
  wait(200ms)
  expect text_of(tab, "#detail") == hint
}
