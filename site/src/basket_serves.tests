import test_tabs { BrowserTab, becomes_true, css, wait }
import ./rules/samples { ball_of }
import ./testing/court { let_time_run_out, quit, rally_words, type_word, wait_for_turn }
import ./testing/matches { next_serve, play_first_game, play_out_point, start_match }
import ./testing/pages { open_page, open_with_balls, store_balls, stored_balls, text_of }
import ./testing/rounds { return_ball, start_round }

with test_tabs

const leaps = "leaks leaps"
const bride = "prime prize pride bride"

fn mentions_basket(tab: BrowserTab) -> Bool { tab.has_text(css("body"), "From your basket.") }

test "a starred word begins a new rally, and returning it leaves its ball alone" {
  set_time_limit(120s)
  tab = open_with_balls([ball_of(leaps, stars: 1)])
  tab.click("Play Pip")
  play_first_game(tab)
  before = stored_balls(tab)
  expect before[0] == ball_of(leaps, stars: 1) and next_serve(tab) == "leaps"
  expect text_of(tab, ".hitter, .note, [role=timer]") == "Pip | serve | 20 s"
  expect text_of(tab, "#detail") == "From your basket. It's coming straight at you."
  type_word(tab, "peals")
  expect text_of(tab, "#detail")
    == "From your basket. PEALS is an anagram, and you aren't stranded."
  type_word(tab, "leaks")
  wait(600ms)
  expect rally_words(tab) == ["leaps", "leaks"] and text_of(tab, ".shot-number") == "2 | 1"
  expect stored_balls(tab) == before and not mentions_basket(tab)
  expect wait_for_turn(tab) and not mentions_basket(tab)
}

test "the page says where a serve came from while the clock runs, beside a hint or a refusal" {
  set_time_limit(120s)
  tab = open_with_balls([ball_of(leaps, stars: 1)])
  tab.click("Play Pip")
  play_first_game(tab)
  tab.press("enter")
  expect text_of(tab, "#headline, #detail") == "Pip serves | Get ready." and wait_for_turn(tab)
  wait(11s)
  expect text_of(tab, "#detail") == "From your basket. Coach: try LEA?S"
  type_word(tab, "leaps")
  expect text_of(tab, "#detail")
    == "From your basket. LEAPS has been played in this rally. Coach: try LEA?S"
  let_time_run_out(tab)
  expect not mentions_basket(tab)
}

test "starred words are served from the front, once in a match and again in a rematch" {
  set_time_limit(180s)
  balls = [ball_of("share spare"), ball_of(bride, stars: 1), ball_of(leaps, stars: 1)]
  tab = open_with_balls(balls)
  tab.click("Play Pip")
  play_first_game(tab)
  expect next_serve(tab) == "bride"
  type_word(tab, "rebid")
  expect text_of(tab, "#detail")
    == "From your basket. REBID is an anagram, and you aren't stranded."
  type_word(tab, "pride")
  expect text_of(tab, "#headline") == "You hit PRIDE"
  play_out_point(tab)
  expect next_serve(tab) == "leaps"
  type_word(tab, "leads")
  play_out_point(tab)
  expect next_serve(tab) is not "spare" | "bride" | "leaps" and not mentions_basket(tab)
  play_out_point(tab)
  while not tab.is_visible("See the best rally") {
    tab.press("enter")
    play_out_point(tab)
  }

  tab.press("enter")
  expect stored_balls(tab)[..3] == balls
  tab.click("Rematch")
  play_first_game(tab)
  expect next_serve(tab) == "bride"
}

test "a missed serve replaces its ball at the back, and is then practiced as a serve" {
  set_time_limit(120s)
  tab = start_match()
  play_first_game(tab)
  store_balls(tab, [ball_of(leaps, stars: 1), ball_of(bride, stars: 1)])
  expect next_serve(tab) == "leaps"
  let_time_run_out(tab)
  expect text_of(tab, "#headline, .points") == "15 | 0 | Point to Pip"
  expect stored_balls(tab) == [ball_of(bride, stars: 1), ball_of("leaps")]
  expect next_serve(tab) == "bride"

  quit(tab)
  start_round(tab)
  return_ball(tab, "bribe")
  expect next_serve(tab) == "leaps" and text_of(tab, "[role=timer]") == "20 s"
  expect not mentions_basket(tab)
  type_word(tab, "leaks")
  expect text_of(tab, "#headline") == "You hit LEAKS"
}

// A test can't choose its offers, so the basket is made to hold the first of them.
test "a word that the person has served is skipped" {
  set_time_limit(120s)
  tab = start_match()
  offer = tab.texts(css(".serve"))[0].lower_ascii()
  store_balls(tab, [ball_of(offer, stars: 1), ball_of(bride, stars: 1)])
  play_first_game(tab)
  expect next_serve(tab) == "bride"
  play_out_point(tab)
  expect next_serve(tab) != offer and not mentions_basket(tab)
  expect stored_balls(tab)[0] == ball_of(offer, stars: 1)
}

test "Lexi serves NEAPS, and that rally is kept, replayed and shared" {
  set_time_limit(120s)
  tab = open_with_balls([ball_of("heaps neaps", stars: 1, opponent: :legend)])
  tab.click(css("button", showing: "Lexi"))
  tab.click("Play Lexi")
  play_first_game(tab)
  expect next_serve(tab) == "neaps"
  type_word(tab, "nears")
  wait(600ms)
  expect text_of(tab, "#detail") == "Lexi has 1 lane to run."

  // Lexi's reply makes this longer than the first game's rallies.
  expect wait_for_turn(tab) and text_of(tab, ".hitter") == "Lexi | You | Lexi"
  reply = rally_words(tab)[2]
  quit(tab)
  tab.click("Your best rally: 3 shots")
  tab.click("Copy a link to this rally")
  link = "/?rally=computer-neaps-nears-{reply}"
  expect tab.copied()?.ends_with(link) == true

  friend = open_page(link)
  expect becomes_true(5s, () => rally_words(friend) == ["neaps", "nears"])
  expect text_of(friend, ".hitter, .note") == "Friend | 1-lane run | Robot | serve"
}

test "Pip passes over a word that's above its level or has too few returns, and both stay" {
  set_time_limit(120s)
  skipped = [ball_of("heaps neaps", stars: 1, opponent: :legend), ball_of("demon lemon", stars: 1)]
  tab = open_with_balls(skipped + [ball_of(leaps, stars: 1, opponent: :legend)])
  tab.click("Play Pip")
  play_first_game(tab)
  expect next_serve(tab) == "leaps" and stored_balls(tab)[..2] == skipped
}

test "the serve goes by a round that another tab has just played" {
  set_time_limit(120s)
  tab = start_match()
  play_first_game(tab)
  store_balls(tab, [ball_of(leaps, stars: 1), ball_of(bride)])
  other = open_page()
  start_round(other)
  return_ball(other, "leads")
  other.press("enter")
  expect wait_for_turn(other)
  return_ball(other, "bribe")
  expect stored_balls(other) == [ball_of(bride, stars: 1)] and next_serve(tab) == "bride"
}

test "the serve goes by what's saved, even if this tab hasn't heard of it" {
  set_time_limit(120s)
  tab = open_with_balls([ball_of(leaps, stars: 1), ball_of(bride)])
  tab.click("Play Pip")
  play_first_game(tab)
  store_balls(tab, [ball_of(bride, stars: 1)], is_heard: false)
  expect next_serve(tab) == "bride"
}

test "looking for a serve loses no ball that the browser had no room to save" {
  set_time_limit(120s)
  tab = start_match()
  play_first_game(tab)
  store_balls(tab, [ball_of(leaps, stars: 1), ball_of(bride, stars: 1)])
  tab.set_storage_full(true)
  expect next_serve(tab) == "leaps"
  let_time_run_out(tab)
  expect next_serve(tab) == "bride"
  type_word(tab, "pride")
  play_out_point(tab)
  _ = next_serve(tab)
  quit(tab)
  expect tab.is_visible("Practice: 3 balls")
}
