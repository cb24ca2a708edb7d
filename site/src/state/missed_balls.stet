// The basket, as the browser remembers it. It's apart from the profile, so that neither can be lost
// to damage in the other, or to a tab that still has a page from before there were baskets.
import storage
import ../rules/basket { Award, Ball, Basket, Outcome }
import ../rules/rally { Rally }
import ../rules/saved_basket { SavedBasket }

live saved = storage.slot("basket", SavedBasket {})

pub live kept = saved_basket.parse(@saved.value)
pub live is_unreadable = @saved.is_unreadable

// A tab that was frozen may not have heard what another did.
pub fn read_again() { @saved.read_again() }

// Another tab may have changed a ball's stars since it was read. One that has gone keeps its own.
pub fn stars_of(ball: Ball) -> Int {
  @kept.balls.first_where(other => other.rally == ball.rally)?.stars else ball.stars
}

pub fn add(missed: Ball) {
  @saved.change(it => change(edit it, newest => newest.add(missed)))
}

pub fn record(practiced: Rally, outcome: Outcome) -> Award {
  @saved.change(it => change(edit it, newest => newest.record(practiced, outcome)))
}

// Another tab may have just changed the basket, so a change starts from what's saved.
fn change<R: Owned>(edit written: SavedBasket, make_change: fn(edit Basket) -> R) -> R {
  var newest = saved_basket.parse(written)
  answer = make_change(edit newest)
  written = saved_basket.write(newest)
  answer
}
