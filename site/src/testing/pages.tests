// Opening the page, reading it, and what the browser has saved for it.
import json
import test_tabs { BrowserTab, css, open_blank_tab, open_tab }
import ../rules/basket { Ball }
import ../rules/samples { basket_of }
import ../rules/saved_basket { SavedBasket }

// A low frame rate makes the long waits quick.
pub fn open_page(address: Str = "/") -> BrowserTab {
  tab = open_tab(address)
  tab.set_frame_rate(5)
  tab
}

pub fn open_on_phone(width: Int, height: Int) -> BrowserTab {
  tab = open_blank_tab()
  tab.add_touch_screen()
  tab.resize(width, height)
  tab.visit("/")
  tab.set_frame_rate(5)
  tab
}

// Each save is the text that the browser has as the page loads.
pub fn open_with_saves(profile: Str? = none, basket: Str? = none) -> BrowserTab {
  tab = open_blank_tab()
  tab.store(:local, "profile", profile)
  tab.store(:local, "basket", basket)
  tab.visit("/")
  tab.set_frame_rate(5)
  tab
}

pub fn open_with_balls(balls: [Ball]) -> BrowserTab { open_with_saves(basket: basket_text(balls)) }

// The page takes this for another tab's save.
pub fn store_balls(tab: BrowserTab, balls: [Ball], is_heard: Bool = true) {
  tab.store(:local, "basket", basket_text(balls), is_heard: is_heard)
}

fn basket_text(balls: [Ball]) -> Text { json.encode(saved_basket.write(basket_of(balls))) }

pub fn stored_balls(tab: BrowserTab) -> List<Ball> {
  text = tab.stored(:local, "basket") else return []
  saved = json.decode<SavedBasket>(text)
  balls = saved_basket.parse(saved).balls
  expect balls.size == saved.balls.size
  balls
}

pub fn choose_in_another_tab(opponent: Str, pace: Str) {
  other = open_page()
  other.click(css("button", showing: opponent))
  other.click(pace)
  other.close()
}

pub fn text_of(tab: BrowserTab, selector: Str) -> Text { tab.texts(css(selector)).join(" | ") }
