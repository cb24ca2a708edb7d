// The basket, as the browser remembers it. It's apart from the profile, so that neither can be lost
// to damage in the other, or to a tab that still has a page from before there were baskets.
import storage
import ../rules/basket { Ball }
import ../rules/saved_basket { SavedBasket }

live saved = storage.slot("basket", SavedBasket {})

pub live balls = saved_basket.parse(@saved.value).balls

// Another tab may have just changed the basket, so this starts from what's saved.
pub fn add(missed: Ball) {
  @saved.change(it => {
    var newest = saved_basket.parse(it)
    newest.add(missed)
    it = saved_basket.write(newest)
  })
}
