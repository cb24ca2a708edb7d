import test_tabs { css, wait }
import ./helpers { open_on_phone, serve, start_match, text_of }
import ./practice_helpers { play_out_point }

with test_tabs

test "a double click on \"Next point\" serves nothing, and a later click does" {
  tab = start_match()
  play_out_point(tab)
  spot = tab.bounding_box("Next point")
  tab.click("Next point")
  wait(150ms)
  offers = tab.texts(css(".serve"))
  expect tab.bounding_box(offers[2]).overlaps(spot)
  tab.click(offers[2])
  expect text_of(tab, "#headline") == "Your serve" and tab.texts(css(".serve")) == offers
  wait(500ms)
  tab.click(offers[2])
  expect text_of(tab, "#headline") == "You hit {offers[2]}"
}

test "after Enter starts a point, an offer that's typed or clicked at once is served" {
  set_time_limit(120s)
  tab = start_match()
  play_out_point(tab)
  tab.press("enter")
  offer = tab.texts(css(".serve"))[0]
  if each(true, false) { serve(tab) } else { tab.click(offer) }
  expect text_of(tab, "#headline") == "You hit {offer}"
}

test "a double tap on \"Play Pip\" types nothing, and quick taps a second later do" {
  tab = open_on_phone(390, 664)
  spot = tab.bounding_box("Play Pip")
  tab.tap("Play Pip")
  wait(250ms)
  expect tab.bounding_box("b").overlaps(spot)
  tab.tap("b")
  wait(1s)
  offer = tab.texts(css(".serve"))[0]
  for letter in offer.lower_ascii().chars {
    tab.tap("{letter}")
    wait(100ms)
  }

  expect text_of(tab, "#headline") == "You hit {offer}"
}
