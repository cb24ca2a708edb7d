import test_tabs { css }
import ./helpers { let_time_run_out, serve_until_returned, start_match, text_of, type_word }

with test_tabs

test "Enter starts the next point after a click on the court" {
  tab = start_match()
  serve_until_returned(tab)
  let_time_run_out(tab)
  tab.click(css("#action"))
  tab.press("enter")
  expect text_of(tab, "#headline") == "Your serve"
}

test "Enter after a refused serve doesn't turn the sound back on" {
  tab = start_match()
  tab.click("Mute")
  type_word(tab, "zebra")
  tab.press("enter")
  expect tab.attribute("Mute", "aria-pressed") == "true"
}
