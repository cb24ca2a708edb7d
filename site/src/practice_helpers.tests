import json
import test_tabs { BrowserTab, becomes_true, css }
import ./helpers {
  let_time_run_out, open_page, rally_words, serve, serve_until_returned, text_of, type_word,
  wait_for_turn,
}
import ./rules/basket { Ball }
import ./rules/helpers as samples { ball_of, basket_of }
import ./rules/saved_basket { SavedBasket }

// Serves until Pip hits one back, and gives that ball. A test can't choose a match's words.
pub fn draw_ball(tab: BrowserTab) -> Ball {
  serve_until_returned(tab)
  ball_of(rally_words(tab).join(" "))
}

pub fn stored_balls(tab: BrowserTab) -> List<Ball> {
  text = tab.stored(:local, "basket") else return []
  saved = json.decode<SavedBasket>(text)
  balls = saved_basket.parse(saved).balls
  expect balls.size == saved.balls.size
  balls
}

pub fn store_balls(tab: BrowserTab, balls: [Ball], is_heard: Bool = true) {
  saved = saved_basket.write(basket_of(balls))
  tab.store(:local, "basket", json.encode(saved), is_heard: is_heard)
}

pub fn open_with_balls(balls: [Ball]) -> BrowserTab {
  tab = open_page()
  store_balls(tab, balls)
  tab.reload()
  tab
}

// Starts a round, and waits until its first ball is hit.
pub fn start_round(tab: BrowserTab) {
  tab.click(css("button", showing: "Practice:"))
  expect wait_for_turn(tab)
}

// Types a return, and waits until the ball has gone by.
pub fn return_ball(tab: BrowserTab, reply: Str) {
  type_word(tab, reply)
  expect becomes_true(5s, () => tab.count(css(".call-bar .primary")) > 0)
}

pub fn stars_shown(tab: BrowserTab) -> Int {
  count = tab.count(css(".stars .earned"))
  expect tab.name_of(css(".stars")) == "{count} of 2 stars"
  count
}

pub fn offers_practice(tab: BrowserTab) -> Bool {
  tab.count(css("button"), showing: "Practice:")
      + tab.count(css("button"), showing: "Another round")
    > 0
}

// Serves if it's the person's turn to, and returns nothing.
pub fn play_out_point(tab: BrowserTab) {
  if tab.count(css(".serve")) > 0 { serve(tab) }
  while wait_for_turn(tab) { let_time_run_out(tab) }
}

// This stops before the computer's first service point begins.
pub fn play_first_game(tab: BrowserTab) {
  loop {
    play_out_point(tab)
    if text_of(tab, "#headline").starts_with("Game") { return }
    tab.press("enter")
  }
}

// Starts the next point, and gives the computer's serve once it's hit.
pub fn next_serve(tab: BrowserTab) -> Text {
  tab.press("enter")
  expect wait_for_turn(tab) and rally_words(tab).size == 1
  rally_words(tab)[0]
}
