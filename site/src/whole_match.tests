import test_tabs { BrowserTab, becomes_true, css, wait }
import ./rules/working_out { changed_lanes, count_changes }
import ./testing/court { rally_words }
import ./testing/matches { play_out_point, serve_until_returned, start_match }
import ./testing/pages { choose_in_another_tab, open_page, stored_balls, text_of }
import ./testing/rounds { start_round }

with test_tabs

fn count_anagrams(words: [Text]) -> Int {
  var count = 0
  for i in 1..words.size { count += Int(count_changes(words[i - 1], words[i]) > 1) }
  count
}

// The lanes that the listed rally's shots made their receivers run, for the shots of one hitter.
fn runs_forced_by(tab: BrowserTab, hitter: Str) -> Int {
  words = rally_words(tab)
  hitters = tab.texts(css(".hitter")).reversed()
  var lanes: List<Int> = [2, 2], total = 0
  for i in 1..words.size {
    waiting_in = lanes[i - 1]
    lane = changed_lanes(words[i - 1], words[i]).min_by(changed => -(changed - waiting_in).abs())
      else panic("a word was repeated")
    lanes.push(lane)
    if hitters[i] == hitter { total += (lane - waiting_in).abs() }
  }

  total
}

test "a match ends with its figures and a replay of its best rally" {
  set_time_limit(180s)
  tab = start_match()

  // The trophy and the rematch go by the match that was played, and not by this.
  choose_in_another_tab("Serif", "Relaxed")
  var best = List<Text>(), won = 0, lost = 0, own_run = 0, their_run = 0
  loop {
    play_out_point(tab, is_trying: true)
    words = rally_words(tab)
    if words.size + 2 * count_anagrams(words) > best.size + 2 * count_anagrams(best) {
      best = words
    }

    own_run += runs_forced_by(tab, "Pip")
    their_run += runs_forced_by(tab, "You")
    if text_of(tab, "#headline").ends_with("to you") { won += 1 } else { lost += 1 }
    if text_of(tab, "#headline").starts_with("Match") { break }
    tab.press("enter")
  }

  expect text_of(tab, ".games") == "0 | 2"
  tab.click("See the best rally")
  expect text_of(tab, "h1").lower_ascii() == "you beat pip 2–0"
  expect tab.texts(css("dd"))[..2] == ["{won} to {lost}", "{own_run} to {their_run}"]
  wait(1200ms)
  expect rally_words(tab) == best[..1]
  expect becomes_true(60s, () => rally_words(tab) == best)

  tab.click("Rematch")
  expect text_of(tab, ".games") == "0 | 0" and text_of(tab, "#headline") == "Your serve"
  expect text_of(tab, ".line strong") == "Pip | You"
  serve_until_returned(tab)
  expect text_of(tab, "[role=timer]") == "{20 - 3 * runs_forced_by(tab, "Pip")} s"

  // The win and the rally are still there on the next visit.
  tab.reload()
  expect text_of(tab, "button:has(.trophy) strong") == "Pip"
  tab.click("Your best rally: {best.size} shots")
  expect becomes_true(5s, () => rally_words(tab) == best[..2])
}

test "someone who never returns the ball loses both games" {
  set_time_limit(180s)
  tab = open_page()
  tab.click(css("button", showing: "Lexi"))
  tab.click("Quick")
  tab.click("Play Lexi")
  var calls = List<Text>(), missed = List<Text>()
  for number in 0..8 {
    expect tab.name_of(css(".serving")) == if number < 4 { "You to serve" } else { "Lexi to serve" }
    play_out_point(tab)
    missed.push(rally_words(tab).last() else panic("no word was listed"))
    calls.push("{text_of(tab, "#headline")}, {text_of(tab, "#stakes")}")
    tab.press("enter")
  }

  // One press too many doesn't skip the results.
  tab.press("enter")
  expect calls[2..4] == ["Point to Lexi, Break point", "Game to Lexi, First to 2 games"]
  expect calls[6] == "Point to Lexi, Match point"
  expect text_of(tab, "h1").lower_ascii() == "lexi wins 2–0"

  // Every ball was missed, down to the match point.
  expect stored_balls(tab).map(ball => Text(ball.word())) == missed
  expect stored_balls(tab).all(ball => ball.opponent == :legend)
  expect tab.is_visible("Practice: 8 balls")
  if each(false, true) {
    start_round(tab)
    expect text_of(tab, "#ball-number") == "Ball 1 of 8" and rally_words(tab).last() == missed[0]
    tab.click("Pause")
    tab.click("Quit practice")
  } else {
    tab.click("Change opponent")
  }

  expect tab.is_visible("Play Lexi") and tab.count(css(".trophy")) == 0
}
