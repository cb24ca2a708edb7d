// Which rally the browser keeps as the best, however it ended.
import test_tabs { BrowserTab, css, wait }
import ./testing/court { let_time_run_out, quit, rally_words }
import ./testing/matches { play_shots, serve_until_returned, start_match }
import ./testing/pages { open_page, open_with_saves }

with test_tabs

// The quick pace shortens the waits.
fn profile_with_best(rally: Str) -> Text { "\{\"pace\":\"quick\",\"best_rally\":\"{rally}\"}" }

// The link to the best rally, less the page's address.
fn best_rally(tab: BrowserTab) -> Text {
  tab.click(css("button", showing: "Your best rally"))
  tab.click("Copy a link to this rally")
  (_, some(rally)) = (tab.copied() else "").cut_text("?rally=") else panic("no link was copied")
  rally
}

test "the best rally gives way only to a longer one, unless it breaks a rule" {
  set_time_limit(120s)
  (earlier, is_kept) = each(
    ("human-stare", false),
    ("computer-demon-lemon", true),
    ("human-stare-share-shore", true),
    ("human-stare-share-stare", false),
  )

  tab = open_with_saves(profile: profile_with_best(earlier))
  tab.click("Play Pip")
  serve_until_returned(tab)
  played = rally_words(tab)
  let_time_run_out(tab)
  tab.reload()
  expect best_rally(tab) == if is_kept { Text(earlier) } else { "human-{played[0]}-{played[1]}" }
}

test "a record rally is kept if the person leaves while their clock runs, and beats nobody" {
  set_time_limit(120s)
  tab = start_match()
  _ = play_shots(tab, 4)
  if each(true, false) { quit(tab) } else { tab.reload() }
  expect tab.is_visible("Your best rally: 4 shots") and tab.count(css(".trophy")) == 0
}

type Exit = quit | reload | close

// Gives the tab that shows the lobby afterward.
fn leave(tab: BrowserTab, exit: Exit) -> BrowserTab {
  match exit {
    :quit => quit(tab)
    :reload => tab.reload()
    :close => {
      tab.close()
      return open_page()
    }
  }

  tab
}

test "however a rally is cut short, it's the best just if its words so far beat the earlier one" {
  set_time_limit(180s)
  (earlier, length, shots) = each(
    ("", 0, 1),
    ("computer-demon-lemon", 2, 3),
    ("human-demon-lemon-melon", 5, 5),
    ("human-demon-lemon-melon", 5, 6),
  )

  // Pip would miss before the rally was long enough.
  tab = open_with_saves(profile: profile_with_best(earlier))
  tab.click(css("button", showing: "Lexi"))
  tab.click("Play Lexi")
  played = play_shots(tab, shots)
  lobby = leave(tab, each(Exit.quit, Exit.reload, Exit.close))
  expect lobby.count(css(".trophy")) == 0
  expect best_rally(lobby)
    == if shots > length { "human-{played.join("-")}" } else { Text(earlier) }
}

test "a word that the computer has chosen doesn't count until it's hit" {
  tab = start_match()
  played = play_shots(tab, 1)

  // The toss takes 0.8 seconds, and the serve 2.5 more.
  wait(3s)
  quit(tab)
  expect best_rally(tab) == "human-{played[0]}"
}

test "a shorter rally that's left in one tab doesn't replace a record from another" {
  set_time_limit(120s)
  first = start_match()
  second = start_match()
  record = play_shots(second, 3)
  second.close()
  _ = play_shots(first, 2)
  quit(first)
  expect best_rally(first) == "human-{record.join("-")}"
}

test "a shorter rally doesn't replace a record that this tab hasn't heard of" {
  tab = open_with_saves(profile: profile_with_best(""))
  tab.click("Play Pip")
  tab.store(:local, "profile", `{"best_rally":"human-demon-lemon-melon"}`, is_heard: false)
  _ = play_shots(tab, 1)
  tab.reload()
  expect best_rally(tab) == "human-demon-lemon-melon"
}
