// Playing a round of practice.
import test_tabs { BrowserTab, becomes_true, css }
import ./court { type_word, wait_for_turn }

pub fn offers_practice(tab: BrowserTab) -> Bool {
  tab.count(css("button"), showing: "Practice:")
      + tab.count(css("button"), showing: "Another round")
    > 0
}

// Starts a round, and waits until its first ball is hit.
pub fn start_round(tab: BrowserTab) {
  tab.click(css("button", showing: "Practice:"))
  expect wait_for_turn(tab)
}

// Types a return, and waits until the ball has gone by.
pub fn return_ball(tab: BrowserTab, reply: Str) {
  type_word(tab, reply)
  expect becomes_true(5s, () => tab.count(css(".call-bar .primary")) > 0)
}

pub fn stars_shown(tab: BrowserTab) -> Int {
  count = tab.count(css(".stars .earned"))
  expect tab.name_of(css(".stars")) == "{count} of 2 stars"
  count
}
