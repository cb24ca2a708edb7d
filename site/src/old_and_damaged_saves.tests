import test_tabs { BrowserTab, css }
import ./rules/samples { ball_of }
import ./testing/court { let_time_run_out, quit, type_word, wait_for_turn }
import ./testing/matches { serve_until_returned }
import ./testing/pages { open_with_saves, stored_balls, text_of }
import ./testing/rounds { offers_practice }

with test_tabs

const lost_basket = "Your saved practice balls couldn't be read."
const lost_profile = "Your saved settings, trophies and best rally couldn't be read."

const profile = `{"level":"rookie","beaten":["rookie"],"best_rally":"human-stare-share"}`
const basket = `{"balls":[{"rally":"human-leaks-leaps","opponent":"rookie","stars":0}]}`
const cut_basket = basket[..basket.size - 9]
const wizard_profile = profile.replace(`"level":"rookie"`, `"level":"wizard"`)

// Whether the page says that the profile couldn't be read, and whether it says that of the basket.
fn damage_told(tab: BrowserTab) -> (Bool, Bool) {
  (tab.is_visible(lost_profile), tab.is_visible(lost_basket))
}

test "the page says which save it couldn't read, and keeps the other" {
  set_time_limit(120s)
  (has_profile, has_basket) = (each(true, false), each(false, true))
  tab = open_with_saves(
    profile: if has_profile { profile } else { wizard_profile },
    basket: if has_basket { basket } else { cut_basket },
  )

  expect damage_told(tab) == (not has_profile, not has_basket)
  expect text_of(tab, "button:has(.trophy) strong") == if has_profile { "Pip" } else { "" }
  expect tab.is_visible("Your best rally: 2 shots") == has_profile
  expect tab.is_visible("Practice: 1 ball") == has_basket and offers_practice(tab) == has_basket
}

test "a missed ball replaces a damaged basket, and then nothing is said" {
  set_time_limit(120s)
  tab = open_with_saves(profile: profile, basket: cut_basket)
  tab.click("Play Pip")
  serve_until_returned(tab)
  let_time_run_out(tab)
  tab.reload()
  expect tab.is_visible("Practice: 1 ball") and damage_told(tab) == (false, false)
}

test "nothing is said on a first visit, or of one broken ball" {
  set_time_limit(120s)
  expect damage_told(open_with_saves()) == (false, false)
  balls = ["leaks-leaps", "stare-tears", "stare-share"].map(
    words => "\{\"rally\":\"human-{words}\",\"opponent\":\"rookie\",\"stars\":0}"
  )
  tab = open_with_saves(basket: "\{\"balls\":[{balls.join(",")}]}")
  expect tab.is_visible("Practice: 2 balls") and damage_told(tab) == (false, false)
}

// Each of these is made from a good save. The last has a field that isn't of its type.
fn spoil(saved: Str) -> List<Text> {
  cuts = [0, 1, saved.size / 2, saved.size - 1].map(size => Text(saved[..size]))
  cuts + [Text("{saved}}"), "null", "[]", "7", `{"balls":7,"beaten":7}`]
}

test "however a save is spoiled, the page says so of just that one, and leaves both as they are" {
  set_time_limit(120s)
  tab = open_with_saves()
  saves = spoil(profile).map(spoiled => (spoiled, Text(basket)))
    + spoil(basket).map(spoiled => (Text(profile), spoiled))
  for (saved_profile, saved_basket) in saves {
    tab.store(:local, "profile", saved_profile, is_heard: false)
    tab.store(:local, "basket", saved_basket, is_heard: false)
    tab.reload()
    expect damage_told(tab) == (saved_profile != profile, saved_basket != basket)
    expect tab.stored(:local, "profile") == saved_profile
    expect tab.stored(:local, "basket") == saved_basket
  }
}

test "damage is told of wherever the page opens, in full view, and covers nothing" {
  set_time_limit(120s)
  (width, height) = each((320, 568), (568, 320), (1280, 800))
  tab = open_with_saves(profile: wizard_profile, basket: cut_basket)
  tab.resize(width, height)
  for address in ["/", "/?rally=human-stare-share"] {
    tab.visit(address)
    for words in [lost_profile, lost_basket] {
      box = tab.bounding_box(css("p", text: words))
      expect box.y >= 0.0 and box.y + box.height <= F64(height)
      expect not tab.bounding_boxes(css("#action, .panel")).any(part => part.overlaps(box))
    }
  }
}

test "damage is told of until a save has replaced it, but not on the court" {
  set_time_limit(120s)
  tab = open_with_saves(profile: wizard_profile, basket: cut_basket)
  tab.click("Play Pip")
  expect damage_told(tab) == (false, false)
  quit(tab)
  expect damage_told(tab) == (true, true)

  // A save that fails replaces nothing.
  tab.set_storage_full(true)
  tab.click("Quick")
  expect damage_told(tab) == (true, true)
  tab.set_storage_full(false)
  tab.click("Relaxed")
  expect damage_told(tab) == (false, true)
  tab.reload()
  expect damage_told(tab) == (false, true)

  // This is another tab's save.
  tab.store(:local, "basket", basket)
  expect damage_told(tab) == (false, false)
}

test "what was saved before there were baskets opens as it was, whatever is in the basket" {
  old_profile =
    `{"level":"pro","pace":"quick","wants_hints":false,"is_muted":true,"beaten":["club"],`
      + `"best_rally":"human-demon-lemon-melon"}`
  balls = ["leaks-leaps", "mouth-month", "stare-tears"].map(
    words => "\{\"rally\":\"human-{words}\",\"opponent\":\"rookie\",\"stars\":0}"
  )
  (saved, count) =
    each((none, 0), (some(Text("[oops")), 0), (some("\{\"balls\":[{balls.join(",")}]}"), 1))
  tab = open_with_saves(profile: old_profile, basket: saved)
  expect text_of(tab, ".play, button:has(.trophy) strong") == "Dot | Play Serif"
  expect tab.attribute("Quick", "aria-pressed") == "true" and not tab.is_checked(css("input"))
  expect tab.is_visible("Your best rally: 3 shots") and offers_practice(tab) == (count > 0)
  if count == 0 { return }

  tab.click("Practice: 1 ball")
  expect wait_for_turn(tab)
  type_word(tab, "leads")
  expect stored_balls(tab) == [ball_of("leaks leaps", stars: 1)]
  expect tab.stored(:local, "profile") == old_profile
}
