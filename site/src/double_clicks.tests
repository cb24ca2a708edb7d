import test_tabs { BrowserTab, css, wait }
import ./rules/samples { ball_of }
import ./testing/court { type_word, wait_for_turn }
import ./testing/matches { play_out_point, serve, start_match }
import ./testing/pages { open_on_phone, store_balls, text_of }
import ./testing/pointers { Pointer }
import ./testing/rounds { return_ball }

with test_tabs

test "a double click on \"Next point\" serves nothing, and a later click does" {
  set_time_limit(120s)
  tab = start_match()
  play_out_point(tab)
  spot = tab.bounding_box("Next point")
  tab.click("Next point")
  wait(150ms)
  offers = tab.texts(css(".serve"))
  expect tab.bounding_box(offers[2]).overlaps(spot)
  tab.click(offers[2])
  expect text_of(tab, "#headline") == "Your serve" and tab.texts(css(".serve")) == offers
  wait(500ms)
  tab.click(offers[2])
  expect text_of(tab, "#headline") == "You hit {offers[2]}"
}

test "after Enter starts a point, an offer that's typed or clicked at once is served" {
  set_time_limit(120s)
  tab = start_match()
  play_out_point(tab)
  tab.press("enter")
  offer = tab.texts(css(".serve"))[0]
  if each(true, false) { serve(tab) } else { tab.click(offer) }
  expect text_of(tab, "#headline") == "You hit {offer}"
}

test "a double tap on \"Play Pip\" types nothing, and quick taps a second later do" {
  set_time_limit(120s)
  tab = open_on_phone(390, 664)
  spot = tab.bounding_box("Play Pip")
  tab.tap("Play Pip")
  wait(250ms)
  expect tab.bounding_box("b").overlaps(spot)
  tab.tap("b")
  wait(1s)
  offer = tab.texts(css(".serve"))[0]
  for letter in offer.lower_ascii().chars {
    tab.tap("{letter}")
    wait(100ms)
  }

  expect text_of(tab, "#headline") == "You hit {offer}"
}

// Each of the presses that can put the serves or the keys under the pointer.
type FirstPress = play | next_point | rematch | outside_pause

fn make_first_press(tab: BrowserTab, first: FirstPress, pointer: Pointer) {
  tab.click("Quick")
  if first == :play { return pointer.press(tab, "Play Pip") }
  tab.press_in("Play Pip", "enter")
  if first == :outside_pause {
    tab.press("escape")
    pointer.go_down(tab, css("dialog"), 100.0, 300.0)
    return pointer.come_up(tab)
  }

  play_out_point(tab)
  if first == :next_point { return pointer.press(tab, "Next point") }
  while not tab.is_visible("Rematch") {
    tab.press("enter")
    if tab.count(css(".call-bar")) > 0 { play_out_point(tab) }
  }

  pointer.press(tab, "Rematch")
}

test "the serves and keys ignore a pointer for just 0.4 seconds, and never a real keyboard" {
  set_time_limit(180s)
  (first, pointer) = (each(FirstPress.all), each(Pointer.all))
  tab = open_on_phone(390, 664)
  make_first_press(tab, first, pointer)
  offers = tab.texts(css(".serve"))
  type_word(tab, "z")
  tab.press_in("e", "space")
  type_word(tab, "b")
  for delay in [0ms, 390ms] {
    wait(delay)
    for target in [Text("q"), Text("Erase")] + offers { pointer.press(tab, target) }
    tab.press("enter")
  }

  // A press counts from when it goes down.
  pointer.go_down(tab, offers[1])
  wait(20ms)
  pointer.come_up(tab)
  for key in ["r", "a"] { pointer.press(tab, key) }
  expect text_of(tab, "#detail") == "ZEBRA isn't one of your three serves."
  pointer.press(tab, offers[0])
  expect text_of(tab, "#headline") == "You hit {offers[0]}"
}

test "a double tap that feeds a practice ball types nothing" {
  set_time_limit(120s)
  tab = open_on_phone(390, 664)
  store_balls(tab, [ball_of("leaks leaps"), ball_of("stare share")])
  for (button, reply) in [("Practice: 2 balls", "leads"), ("Next ball", "shark")] {
    tab.tap(button)
    wait(390ms)
    tab.tap("q")
    expect wait_for_turn(tab)
    return_ball(tab, reply)
    expect text_of(tab, "#headline") == "You hit {reply.upper_ascii()}"
  }
}

test "a key counts at once after a tap on Resume, since the clock may be running" {
  tab = open_on_phone(390, 664)
  tab.press("enter")
  for target in ["z", "e", "Pause", "Resume", "b", "r", "a"] { tab.tap(target) }
  expect text_of(tab, "#detail") == "ZEBRA isn't one of your three serves."
}
