import test_tabs { becomes_true, css, wait }
import ./rules/basket { Stars }
import ./rules/samples { ball_of, served_balls }
import ./testing/court { let_time_run_out, quit, rally_words, type_word, wait_for_turn }
import ./testing/matches { draw_ball }
import ./testing/pages { open_page, open_with_balls, stored_balls, text_of }
import ./testing/pixels { court_color, lit_lanes }
import ./testing/rounds { offers_practice, return_ball, stars_shown, start_round }

with test_tabs

test "a ball that's missed in a match is fed again, and returning it sets no record" {
  set_time_limit(120s)
  tab = open_page()
  expect not offers_practice(tab)
  tab.click("Play Pip")
  ball = draw_ball(tab)
  in_match = (rally_words(tab), text_of(tab, "#headline, #detail, [role=timer]"))
  let_time_run_out(tab)
  if each(true, false) { quit(tab) } else { tab.reload() }
  expect tab.is_visible("Practice: 1 ball")

  profile = tab.stored(:local, "profile")
  start_round(tab)
  expect (rally_words(tab), text_of(tab, "#headline, #detail, [role=timer]")) == in_match
  return_ball(tab, ball.rally.legal_returns()[0])
  expect rally_words(tab).size == 3
  tab.press("enter")
  tab.click("Back to the lobby")
  expect tab.is_visible("Your best rally: 2 shots") and tab.stored(:local, "profile") == profile
}

test "LEAPS comes down lane 4 with LEAKS used up, and a quick return earns a star at once" {
  set_time_limit(120s)
  (pace, time) = each(("Standard", "17 s"), ("Relaxed", "34 s"))
  tab = open_with_balls([ball_of("leaks leaps")])
  tab.click(css("button", showing: "Lexi"))
  tab.click(pace)
  start_round(tab)
  expect text_of(tab, "#ball-number, .progress strong") == "Ball 1 of 1 | Pip"
  expect text_of(tab, "[role=timer]") == time and stars_shown(tab) == 0
  type_word(tab, "leaks")
  expect text_of(tab, "#detail") == "LEAKS has been played in this rally."
  type_word(tab, "peals")
  expect text_of(tab, "#detail") == "PEALS is an anagram, and you aren't stranded."
  wait(3s)

  // This is between the typed letters and the player.
  expect lit_lanes(tab, 0.69) == [3]

  type_word(tab, "leads")
  expect stored_balls(tab) == [ball_of("leaks leaps", stars: 1)] and stars_shown(tab) == 1
  wait(5s)
  expect rally_words(tab) == ["leaks", "leaps", "leads"]
  expect text_of(tab, "#detail") == "That earns a star. One more, and LEAPS is learned."
  expect text_of(tab, ".returns tbody tr")
    == "LEAPT 5 2 2 | NEAPS 1 2 3 | LEAFS 4 1 4 | REAPS 1 2 5 | HEAPS 1 2 8 | LEADS yours 4 1 8 | LEANS 4 1 9"
  tab.click("End the round")
  expect text_of(tab, ".figures > div") == "Returned 1 | Missed 0 | Learned 0"

  tab.click("Another round")
  expect wait_for_turn(tab) and stars_shown(tab) == 1
  expect rally_words(tab) == ["leaks", "leaps"] and text_of(tab, "[role=timer]") == time
}

test "BRIDE strands the person again, so that REBID is a tweener" {
  tab = open_with_balls([ball_of("prime prize pride bride", opponent: :pro)])
  tab.click("Practice: 1 ball")
  type_word(tab, "bribe")
  expect text_of(tab, "#headline") == "Serif winds up" and wait_for_turn(tab)
  expect text_of(tab, "#headline, [role=timer]") == "Stranded by BRIDE! | 11 s"
  expect text_of(tab, "#detail").starts_with("You have 3 lanes to run.")
  type_word(tab, "pride")
  expect text_of(tab, "#detail") == "PRIDE has been played in this rally."
  return_ball(tab, "rebid")
  expect text_of(tab, ".rally li:first-child :is(.shot-number, .note)") == "5 | tweener, 3-lane run"
  expect text_of(tab, ".hitter") == "You | Serif | You | Serif | You"
  expect text_of(tab, ".returns th") == "Word | Lane | Run | Replies"
  expect text_of(tab, ".returns tbody tr")
    == "REBID yours tweener 1 3 2 | BRIBE 4 0 2 | BRINE 4 0 5"
}

test "each ball gets its own list once it has gone by, and only then does Enter move on" {
  set_time_limit(120s)
  tab = open_with_balls([ball_of("leaks leaps"), ball_of("mouth")])
  start_round(tab)
  type_word(tab, "leads")
  tab.press("enter")
  wait(4s)
  expect text_of(tab, "#ball-number, .returns h2") == "Ball 1 of 2 | 7 returns of LEAPS"
  if each(false, true) { tab.click(css("td", text: "LEAPT")) }
  tab.press("enter")
  expect text_of(tab, "#headline") == "Pip serves" and wait_for_turn(tab)
  expect text_of(tab, "[role=timer]") == "20 s" and tab.count(css(".returns")) == 0
  let_time_run_out(tab)
  expect text_of(tab, "#headline") == "Out of time"
  expect text_of(tab, ".returns tbody tr") == "MONTH 3 0 0 | YOUTH 1 2 1 | SOUTH 1 2 3"
}

test "a second star needs a return with no hint showing, and a miss loses the first" {
  set_time_limit(180s)
  (time, wants_hints, stars, figures) = each(
    (9s, true, 1, "1 | 0 | 0"),
    (18s, true, 0, "0 | 1 | 0"),
    (8s, true, 2, "1 | 0 | 1"),
    (16s, false, 2, "1 | 0 | 1"),
  )

  tab = open_with_balls([ball_of("leaks leaps", stars: 1)])
  if not wants_hints { tab.click("A hint when half my time is gone") }
  start_round(tab)
  wait(time)
  expect text_of(tab, "#detail").starts_with("Coach") == (stars == 1)
  return_ball(tab, "leads")
  expect stars_shown(tab) == stars
  left = Stars.of(stars).map(kept => ball_of("leaks leaps", stars: kept))
  expect stored_balls(tab).first() == left

  // One press too many doesn't skip the figures.
  for _ in 0..2 { tab.press("enter") }
  expect text_of(tab, "dd") == figures and offers_practice(tab) == (stars < 2)
  tab.click("Back to the lobby")
  expect offers_practice(tab) == (stars < 2)
}

test "a round that's left keeps its results so far, and nothing is asked" {
  set_time_limit(120s)
  balls = served_balls(12)
  tab = open_with_balls(balls)
  expect tab.is_visible("Practice: 12 balls")
  start_round(tab)
  expect text_of(tab, "#ball-number") == "Ball 1 of 10"
  return_ball(tab, balls[0].rally.legal_returns()[0])
  tab.press("enter")
  expect wait_for_turn(tab) and text_of(tab, "#ball-number") == "Ball 2 of 10"
  expect stars_shown(tab) == 0
  let_time_run_out(tab)
  tab.click("Next ball")
  expect wait_for_turn(tab) and rally_words(tab) == [balls[2].word()]
  if each(true, false) {
    tab.reload()
  } else {
    tab.press("escape")
    tab.click("Quit practice")
  }

  expect tab.browser_messages() == [] and tab.is_visible("Practice: 12 balls")
  expect stored_balls(tab) == balls[2..] + [ball_of(balls[0].word(), stars: 1)] + balls[1..2]
}

test "each ball comes on its own opponent's court, and the last one's stays until the lobby" {
  set_time_limit(120s)
  (indigo, clay, grass) = ("#33308f", "#c2602f", "#3d8b40")
  tab = open_with_balls([
    ball_of("leaks leaps", opponent: :club),
    ball_of("stare share", opponent: :pro),
  ])
  tab.click(css("button", showing: "Lexi"))
  wait(400ms)
  expect court_color(tab) == indigo
  start_round(tab)
  expect court_color(tab) == clay
  return_ball(tab, "leads")
  tab.press("enter")
  expect wait_for_turn(tab) and court_color(tab) == grass
  return_ball(tab, "shark")
  tab.press("enter")
  wait(400ms)
  expect tab.is_visible("Round over") and court_color(tab) == grass
  tab.click("Back to the lobby")
  wait(400ms)
  expect court_color(tab) == indigo
}

test "each ball of a round is told its own result, and the figures add them up" {
  set_time_limit(120s)
  tab = open_with_balls(
    ["leaks leaps", "stare share", "mouth"].map(words => ball_of(words, stars: 1))
  )
  start_round(tab)
  return_ball(tab, "leads")
  expect text_of(tab, "#detail") == "That's its second star, so LEAPS is learned!"
  tab.press("enter")
  expect becomes_true(12s, () => text_of(tab, "#detail").starts_with("Coach: try"))
  return_ball(tab, "shark")
  expect text_of(tab, "#detail") == "The hint was showing, so its stars stay as they were."
  tab.press("enter")
  expect wait_for_turn(tab)
  let_time_run_out(tab)
  expect text_of(tab, "#detail") == "MOUTH goes to the back of the basket, with no stars."
  tab.press("enter")
  expect text_of(tab, ".figures > div") == "Returned 2 | Missed 1 | Learned 1"
  expect stored_balls(tab) == [ball_of("stare share", stars: 1), ball_of("mouth")]
}

test "no letter, refusal or pause is left over for the next ball, or for a match" {
  set_time_limit(120s)
  tab = open_with_balls([ball_of("leaks leaps"), ball_of("stare share")])
  start_round(tab)
  type_word(tab, "zzzzzqq")
  let_time_run_out(tab)
  tab.press("enter")
  expect wait_for_turn(tab)
  expect text_of(tab, "#headline, #detail")
    == "Change one letter of SHARE | You have 1 lane to run."
  type_word(tab, "zzzzzqq")
  expect text_of(tab, "#detail") == "ZZZZZ isn't in the word book."
  quit(tab)
  tab.click("Play Pip")
  expect not tab.is_visible("Play is suspended")
  expect text_of(tab, "#headline, #detail") == "Your serve | Type one of these words, or pick it."
  offer = tab.texts(css(".serve"))[0]
  type_word(tab, offer.lower_ascii())
  expect text_of(tab, "#headline") == "You hit {offer}"
}
