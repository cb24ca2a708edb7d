import json
import test_tabs { BrowserTab }
import ./helpers { rally_words, serve_until_returned }
import ./rules/basket { Ball }
import ./rules/helpers as samples { ball_of, basket_of }
import ./rules/saved_basket { SavedBasket }

// Serves until Pip hits one back, and gives that ball. A test can't choose a match's words.
pub fn draw_ball(tab: BrowserTab) -> Ball {
  serve_until_returned(tab)
  ball_of(rally_words(tab).join(" "))
}

pub fn stored_balls(tab: BrowserTab) -> List<Ball> {
  text = tab.stored(:local, "basket") else return []
  saved = json.decode<SavedBasket>(text)
  balls = saved_basket.parse(saved).balls
  expect balls.size == saved.balls.size
  balls
}

pub fn store_balls(tab: BrowserTab, balls: [Ball], is_heard: Bool = true) {
  saved = saved_basket.write(basket_of(balls))
  tab.store(:local, "basket", json.encode(saved), is_heard: is_heard)
}
