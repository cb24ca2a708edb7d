import test_tabs { css, wait }
import ./rules/samples { ball_of }
import ./testing/court { let_time_run_out, type_word, wait_for_turn }
import ./testing/matches { draw_ball, start_match }
import ./testing/pages {
  open_page, open_with_balls, open_with_saves, store_balls, stored_balls, text_of,
}
import ./testing/rounds { offers_practice, return_ball, stars_shown, start_round }

with test_tabs

const bride = "prime prize pride bride"

test "a ball that another tab has replaced or removed is returned, but leaves the basket alone" {
  set_time_limit(120s)
  tab = open_with_balls([ball_of("leaks leaps", stars: 1)])
  start_round(tab)
  (words, is_heard) = each(("leads leaps", true), ("leads leaps", false), ("mouth", false))
  balls = [ball_of(bride), ball_of(words)]
  store_balls(tab, balls, is_heard: is_heard)
  return_ball(tab, "leads")
  expect text_of(tab, "#detail").starts_with("Another tab") and stored_balls(tab) == balls
  tab.press("enter")
  expect text_of(tab, "dd") == "1 | 0 | 0"
}

test "a round and a match at once keep each other's changes" {
  set_time_limit(120s)
  practicing = open_with_balls([ball_of("leaks leaps"), ball_of(bride)])
  practicing.click("Relaxed")
  start_round(practicing)
  practicing.click("Pause")
  playing = start_match()
  missed = draw_ball(playing)
  practicing.click("Resume")
  type_word(practicing, "leads")
  let_time_run_out(playing)
  expect stored_balls(playing) == [ball_of(bride), ball_of("leaks leaps", stars: 1), missed]
}

test "two tabs that are fed one ball each earn it a star" {
  set_time_limit(120s)
  tabs = [open_with_balls([ball_of("leaks leaps")]), open_page()]
  for tab in tabs { start_round(tab) }
  type_word(tabs[0], "leads")
  wait(200ms)
  expect stars_shown(tabs[1]) == 1
  return_ball(tabs[1], "leans")
  tabs[1].press("enter")
  expect text_of(tabs[1], "dd") == "1 | 0 | 1" and stored_balls(tabs[0]) == []
}

test "a round starts from what's saved, even if this tab hasn't heard of it" {
  tab = open_with_balls([ball_of("leaks leaps")])
  store_balls(tab, [], is_heard: false)
  tab.click("Practice: 1 ball")
  expect tab.is_visible("Play Pip") and not offers_practice(tab)
}

test "a round keeps the pace and hints that it began with" {
  set_time_limit(120s)
  wants_hints = each(true, false)
  tab = open_with_balls([ball_of(bride), ball_of("leaks leaps")])
  if not wants_hints { tab.click("A hint when half my time is gone") }
  start_round(tab)
  tab.store(:local, "profile", "\{\"pace\":\"relaxed\",\"wants_hints\":{not wants_hints}}")
  return_ball(tab, "bribe")
  tab.press("enter")
  expect wait_for_turn(tab) and text_of(tab, "[role=timer]") == "17 s"
  wait(9s)
  expect text_of(tab, "#detail").starts_with("Coach") == wants_hints
  type_word(tab, "leads")
  expect stars_shown(tab) == Int(not wants_hints)
}

test "what was saved before there were baskets opens as it was, whatever is in the basket" {
  profile = `{"level":"pro","pace":"quick","wants_hints":false,"is_muted":true,"beaten":["club"],`
    + `"best_rally":"human-demon-lemon-melon"}`
  balls = ["leaks-leaps", "mouth-month", "stare-tears"].map(
    words => "\{\"rally\":\"human-{words}\",\"opponent\":\"rookie\",\"stars\":0}"
  )
  (saved, count) =
    each((none, 0), (some(Text("[oops")), 0), (some("\{\"balls\":[{balls.join(",")}]}"), 1))
  tab = open_with_saves(profile: profile, basket: saved)
  expect text_of(tab, ".play, button:has(.trophy) strong") == "Dot | Play Serif"
  expect tab.attribute("Quick", "aria-pressed") == "true" and not tab.is_checked(css("input"))
  expect tab.is_visible("Your best rally: 3 shots") and offers_practice(tab) == (count > 0)
  if count == 0 { return }

  tab.click("Practice: 1 ball")
  expect wait_for_turn(tab)
  type_word(tab, "leads")
  expect stored_balls(tab) == [ball_of("leaks leaps", stars: 1)]
  expect tab.stored(:local, "profile") == profile
}
