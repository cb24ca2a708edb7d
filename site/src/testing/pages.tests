// Opening the page, reading it, and what the browser has saved for it.
import json
import test_tabs { BrowserTab, css, open_blank_tab, open_tab }
import ../rules/basket { Ball }
import ../rules/samples { basket_of }
import ../rules/saved_basket { SavedBasket }

// A low frame rate makes the long waits quick.
pub fn open_page(address: Str = "/") -> BrowserTab {
  tab = open_tab(address)
  tab.set_frame_rate(5)
  tab
}

pub fn open_on_phone(width: Int, height: Int) -> BrowserTab {
  tab = open_blank_tab()
  tab.add_touch_screen()
  tab.resize(width, height)
  tab.visit("/")
  tab.set_frame_rate(5)
  tab
}

pub fn open_with_balls(balls: [Ball]) -> BrowserTab {
  tab = open_page()
  store_balls(tab, balls)
  tab.reload()
  tab
}

pub fn store_balls(tab: BrowserTab, balls: [Ball], is_heard: Bool = true) {
  saved = saved_basket.write(basket_of(balls))
  tab.store(:local, "basket", json.encode(saved), is_heard: is_heard)
}

pub fn stored_balls(tab: BrowserTab) -> List<Ball> {
  text = tab.stored(:local, "basket") else return []
  saved = json.decode<SavedBasket>(text)
  balls = saved_basket.parse(saved).balls
  expect balls.size == saved.balls.size
  balls
}

pub fn choose_in_another_tab(opponent: Str, pace: Str) {
  other = open_page()
  other.click(css("button", showing: opponent))
  other.click(pace)
  other.close()
}

pub fn text_of(tab: BrowserTab, selector: Str) -> Text { tab.texts(css(selector)).join(" | ") }
