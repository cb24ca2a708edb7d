import test_tabs { BrowserTab, css, open_blank_tab }
import ./helpers { let_time_run_out, serve_until_returned, text_of }
import ./practice_helpers { offers_practice }

with test_tabs

const lost_basket = "Your saved practice balls couldn't be read."
const lost_profile = "Your saved settings, trophies and best rally couldn't be read."

const profile = `{"level":"rookie","beaten":["rookie"],"best_rally":"human-stare-share"}`
const basket = `{"balls":[{"rally":"human-leaks-leaps","opponent":"rookie","stars":0}]}`
const cut_basket = basket[..basket.size - 9]
const wizard_profile = profile.replace(`"level":"rookie"`, `"level":"wizard"`)

fn open_with(saved_profile: Str?, saved_basket: Str?) -> BrowserTab {
  tab = open_blank_tab()
  tab.store(:local, "profile", saved_profile)
  tab.store(:local, "basket", saved_basket)
  tab.visit("/")
  tab.set_frame_rate(5)
  tab
}

// Whether the page says that the profile couldn't be read, and whether it says that of the basket.
fn damage_told(tab: BrowserTab) -> (Bool, Bool) {
  (tab.is_visible(lost_profile), tab.is_visible(lost_basket))
}

test "the page says which save it couldn't read, and keeps the other" {
  set_time_limit(120s)
  (has_profile, has_basket) = (each(true, false), each(false, true))
  tab = open_with(
    if has_profile { profile } else { wizard_profile },
    if has_basket { basket } else { cut_basket },
  )

  expect damage_told(tab) == (not has_profile, not has_basket)
  expect text_of(tab, "button:has(.trophy) strong") == if has_profile { "Pip" } else { "" }
  expect tab.is_visible("Your best rally: 2 shots") == has_profile
  expect tab.is_visible("Practice: 1 ball") == has_basket and offers_practice(tab) == has_basket
}

test "a missed ball replaces a damaged basket, and then nothing is said" {
  set_time_limit(120s)
  tab = open_with(profile, cut_basket)
  tab.click("Play Pip")
  serve_until_returned(tab)
  let_time_run_out(tab)
  tab.reload()
  expect tab.is_visible("Practice: 1 ball") and damage_told(tab) == (false, false)
}

test "nothing is said on a first visit, or of one broken ball" {
  expect damage_told(open_with(none, none)) == (false, false)
  balls = ["leaks-leaps", "stare-tears", "stare-share"].map(
    words => "\{\"rally\":\"human-{words}\",\"opponent\":\"rookie\",\"stars\":0}"
  )
  tab = open_with(none, "\{\"balls\":[{balls.join(",")}]}")
  expect tab.is_visible("Practice: 2 balls") and damage_told(tab) == (false, false)
}
