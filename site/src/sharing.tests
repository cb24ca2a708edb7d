import test_tabs { wait }
import ./testing/court { rally_words }
import ./testing/pages { open_page, text_of }

with test_tabs

const shared = "/?rally=human-shark-share-stare-spare-pears"

test "a link replays its rally, and names each hitter and run" {
  tab = open_page(shared)
  wait(6s)
  expect rally_words(tab) == ["shark", "share", "stare", "spare", "pears"]
  expect text_of(tab, ".hitter") == "Friend | Robot | Friend | Robot | Friend"
  expect text_of(tab, ".note")
    == "tweener, 3-lane run | 3-lane run | 1-lane run | 2-lane run | serve"
  expect text_of(tab, ".changed") == "P | E | S | P | T | E"
}

test "the example in README.md shows what it says" {
  tab = open_page("/?rally=human-stare-share-shark")
  wait(4s)
  expect tab.is_visible("A friend's rally") and rally_words(tab) == ["stare", "share", "shark"]
  expect text_of(tab, ".hitter, .note")
    == "Friend | 2-lane run | Robot | 1-lane run | Friend | serve"
  tab.click("Try to beat it")
  expect tab.is_visible("Play Pip")
}

test "a replay numbers its shots from the serve, and gives a tweener's run" {
  tab = open_page("/?rally=human-prime-prize-pride-bride-rebid")
  wait(2400ms)
  expect text_of(tab, ".shot-number") == "2 | 1"
  wait(3600ms)
  expect rally_words(tab) == ["prime", "prize", "pride", "bride", "rebid"]
  expect text_of(tab, ".shot-number") == "5 | 4 | 3 | 2 | 1"
  expect text_of(tab, "li:first-child .note") == "tweener, 3-lane run"
}

test "the copied link is the one that opens the rally" {
  tab = open_page(shared)
  tab.click("Copy a link to this rally")
  expect tab.copied()?.ends_with(shared) == true
}

test "once a shared rally has been left, a reload doesn't bring it back" {
  tab = open_page(shared)
  tab.click("Try to beat it")
  tab.reload()
  expect tab.is_visible("Play Pip")
}

test "a link to a rally that breaks a rule opens the lobby" {
  tab = open_page(each("/?rally=human-stare-share-stare", "/?rally=human-stare-tears"))
  expect tab.is_visible("That link doesn't hold a legal rally.") and tab.is_visible("Play Pip")
}

test "an old link still opens, even with a serve that's no longer offered" {
  (served, reply) = each(("mouth", "month"), ("calls", "calla"))
  tab = open_page("/?rally=human-{served}-{reply}")
  wait(3s)
  expect rally_words(tab) == [served, reply]
}

test "a link keeps who served" {
  tab = open_page("/?rally=computer-demon-lemon-melon")
  wait(4s)
  expect text_of(tab, ".hitter") == "Robot | Friend | Robot"
}
