import json
import test_tabs { BrowserTab, becomes_true, css }
import ./helpers { open_page, rally_words, serve_until_returned, type_word, wait_for_turn }
import ./rules/basket { Ball }
import ./rules/helpers as samples { ball_of, basket_of }
import ./rules/saved_basket { SavedBasket }

// Serves until Pip hits one back, and gives that ball. A test can't choose a match's words.
pub fn draw_ball(tab: BrowserTab) -> Ball {
  serve_until_returned(tab)
  ball_of(rally_words(tab).join(" "))
}

pub fn stored_balls(tab: BrowserTab) -> List<Ball> {
  text = tab.stored(:local, "basket") else return []
  saved = json.decode<SavedBasket>(text)
  balls = saved_basket.parse(saved).balls
  expect balls.size == saved.balls.size
  balls
}

pub fn store_balls(tab: BrowserTab, balls: [Ball], is_heard: Bool = true) {
  saved = saved_basket.write(basket_of(balls))
  tab.store(:local, "basket", json.encode(saved), is_heard: is_heard)
}

pub fn open_with_balls(balls: [Ball]) -> BrowserTab {
  tab = open_page()
  store_balls(tab, balls)
  tab.reload()
  tab
}

// Starts a round, and waits until its first ball is hit.
pub fn start_round(tab: BrowserTab) {
  tab.click(css("button", showing: "Practice:"))
  expect wait_for_turn(tab)
}

// Types a return, and waits until the ball has gone by.
pub fn return_ball(tab: BrowserTab, reply: Str) {
  type_word(tab, reply)
  expect becomes_true(5s, () => tab.count(css(".call-bar .primary")) > 0)
}

pub fn stars_shown(tab: BrowserTab) -> Int {
  count = tab.count(css(".stars .earned"))
  expect tab.name_of(css(".stars")) == "{count} of 2 stars"
  count
}

pub fn offers_practice(tab: BrowserTab) -> Bool {
  tab.count(css("button"), showing: "Practice:")
      + tab.count(css("button"), showing: "Another round")
    > 0
}
