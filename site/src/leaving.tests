import test_tabs { BrowserTab, css }
import ./testing/court { let_time_run_out, quit, wait_for_turn }
import ./testing/matches { play_out_point, serve, serve_until_returned, start_match }
import ./testing/pages { open_page }

with test_tabs

fn is_asked(tab: BrowserTab) -> Bool {
  tab.reload()
  tab.browser_messages() == ["Leave site?"]
}

test "the browser asks before a reload ends a match" {
  tab = start_match()
  serve_until_returned(tab)
  let_time_run_out(tab)
  expect is_asked(tab)
}

// Every screen, and every stage of a match, in the order that `reach` comes to them.
table Stage      | asks: Bool {
  lobby          | false
  first_offer    | false
  first_toss     | true
  rally          | true
  paused         | true
  between_points | true
  second_offer   | true
  computers_toss | true
  won            | false
  results        | false
  rematch        | false
  rematch_toss   | true
  after_quitting | false
  own_replay     | false
}

// Moves on from the stage before.
fn reach(tab: BrowserTab, stage: Stage) {
  match stage {
    :lobby => for choice in [css("button", showing: "Lexi"), "Quick"] { tab.click(choice) }
    :first_offer => tab.click("Play Lexi")
    :first_toss | :rematch_toss => serve(tab)
    :rally => expect wait_for_turn(tab)
    :paused => tab.click("Pause")
    :between_points => {
      tab.click("Resume")
      let_time_run_out(tab)
    }
    :second_offer => tab.click("Next point")
    :computers_toss => {
      while not tab.is_visible("Lexi serves") {
        play_out_point(tab)
        tab.click("Next point")
      }
    }
    :won => {
      while not tab.is_visible("See the best rally") {
        if tab.is_visible("Next point") { tab.click("Next point") }
        play_out_point(tab)
      }
    }
    :results => tab.click("See the best rally")
    :rematch => tab.click("Rematch")
    :after_quitting => quit(tab)
    :own_replay => tab.click(css("button", showing: "Your best rally"))
  }
}

test "the browser asks from a match's first serve until it's won, and at no other time" {
  set_time_limit(180s)
  last = Stage.all[each(0..Stage.all.size)]
  tab = open_page()
  for stage in Stage.all[..Int(last) + 1] { reach(tab, stage) }
  expect tab.browser_messages() == []
  expect is_asked(tab) == last.asks
}

test "nothing is asked in a friend's replay" {
  tab = open_page("/?rally=human-mouth-month")
  expect tab.is_visible("A friend's rally") and not is_asked(tab)
}

test "going to another address is asked about too" {
  tab = start_match()
  serve(tab)
  tab.visit("/?rally=human-mouth-month")
  expect tab.browser_messages() == ["Leave site?"]
}
