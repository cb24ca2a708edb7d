import test_tabs { BrowserTab, css }
import ./helpers {
  changed_lanes, let_time_run_out, open_page, play_shots, quit, rally_words, serve_until_returned,
  text_of,
}

with test_tabs

fn open_with_best(rally: Str) -> BrowserTab {
  tab = open_page()
  tab.click("Quick")
  name = tab.stored_keys(:local)[0]
  saved = tab.stored(:local, name) else panic("nothing was saved")
  expect saved.contains(`"best_rally":""`)
  tab.store(:local, name, saved.replace(`"best_rally":""`, "\"best_rally\":\"{rally}\""))
  tab.reload()
  tab
}

test "the best rally gives way only to a longer one, unless it breaks a rule" {
  set_time_limit(120s)
  (earlier, is_kept) = each(
    ("human-stare", false),
    ("computer-demon-lemon", true),
    ("human-stare-share-shore", true),
    ("human-stare-share-stare", false),
  )

  tab = open_with_best(earlier)
  tab.click("Play Pip")
  serve_until_returned(tab)
  played = rally_words(tab)
  let_time_run_out(tab)
  tab.reload()
  tab.click(css("button", showing: "Your best rally"))
  tab.click("Copy a link to this rally")
  best = if is_kept { Text(earlier) } else { "human-{played[0]}-{played[1]}" }
  expect tab.copied()?.ends_with("?rally={best}") == true
}

test "a record rally is kept if the person leaves while their clock runs, and beats nobody" {
  tab = helpers.start_match()
  _ = play_shots(tab, 4)
  if each(true, false) { quit(tab) } else { tab.reload() }
  expect tab.is_visible("Your best rally: 4 shots") and tab.count(css(".trophy")) == 0
}

test "a choice in another tab doesn't change the match that's being played" {
  tab = helpers.start_match()
  helpers.choose_in_another_tab("Serif", "Relaxed")
  serve_until_returned(tab)
  played = rally_words(tab)
  run = (changed_lanes(played[0], played[1])[0] - 2).abs()
  expect text_of(tab, ".line small") == "Rookie · 1,216 words | Challenger · 4,930 words"
  expect text_of(tab, "[role=timer]") == "{20 - 3 * run} s"

  tab.click("Pause")
  tab.click("Quit the match")
  expect tab.is_visible("Play Serif")
}
