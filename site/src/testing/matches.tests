// Playing a match.
import test_tabs { BrowserTab, css }
import ../rules/basket { Ball }
import ../rules/samples { ball_of }
import ../rules/working_out { ordinary_returns }
import ./court { let_time_run_out, rally_words, type_word, wait_for_turn }
import ./pages { open_page, text_of }

pub fn start_match() -> BrowserTab {
  tab = open_page()
  tab.click("Play Pip")
  tab
}

pub fn serve(tab: BrowserTab) { type_word(tab, tab.texts(css(".serve"))[0].lower_ascii()) }

// Serves until the computer gets a ball back.
pub fn serve_until_returned(tab: BrowserTab) {
  loop {
    serve(tab)
    if wait_for_turn(tab) { return }
    tab.click("Next point")
  }
}

// Serves until Pip hits one back, and gives that ball. A test can't choose a match's words.
pub fn draw_ball(tab: BrowserTab) -> Ball {
  serve_until_returned(tab)
  ball_of(rally_words(tab).join(" "))
}

// Plays a match's first rally, and gives its words as soon as there are enough. If the last is the
// person's, it has been accepted but not yet hit.
pub fn play_shots(tab: BrowserTab, count: Int) -> List<Text> {
  var played: List<Text> = [tab.texts(css(".serve"))[0].lower_ascii()]
  serve(tab)
  while played.size < count {
    expect wait_for_turn(tab)
    played = rally_words(tab)
    if played.size == count { break }

    // The reply with the most returns is the likeliest to keep the rally going.
    reply = ordinary_returns(played).max_by(word => ordinary_returns(played + [copy word]).size)
      else panic("the rally ran out of words")
    type_word(tab, reply)
    played.push(reply)
  }

  played
}

// Serves if it's the person's turn to. Someone who is trying plays the rarest return of every ball,
// and anyone else lets their time run out.
pub fn play_out_point(tab: BrowserTab, is_trying: Bool = false) {
  if tab.count(css(".serve")) > 0 { serve(tab) }
  while wait_for_turn(tab) {
    if is_trying and ordinary_returns(rally_words(tab)).last() is some(reply) {
      type_word(tab, reply)
    } else {
      let_time_run_out(tab)
    }
  }
}

// This stops before the computer's first service point begins.
pub fn play_first_game(tab: BrowserTab) {
  loop {
    play_out_point(tab)
    if text_of(tab, "#headline").starts_with("Game") { return }
    tab.press("enter")
  }
}

// Starts the next point, and gives the computer's serve once it's hit.
pub fn next_serve(tab: BrowserTab) -> Text {
  tab.press("enter")
  expect wait_for_turn(tab) and rally_words(tab).size == 1
  rally_words(tab)[0]
}
