// Playing on the court, in a match or a round.
import test_tabs { BrowserTab, becomes_true, css, role, wait }

pub fn type_word(tab: BrowserTab, text: Str) {
  for letter in text.chars { tab.press("{letter}") }
}

// The listed rally's words, from the serve onward.
pub fn rally_words(tab: BrowserTab) -> List<Text> {
  tab.texts(css(".rally .letters")).map(text => text.replace(" ", "").lower_ascii()).reversed()
}

// Waits until the person has a ball to return, which gives true, or until the point is over.
pub fn wait_for_turn(tab: BrowserTab) -> Bool {
  expect becomes_true(10s, () => tab.count(css("[role=timer], .call-bar .primary")) > 0)
  tab.count(role(:timer)) > 0
}

pub fn let_time_run_out(tab: BrowserTab) {
  while tab.count(role(:timer)) > 0 { wait(2s) }
  wait(1s)
}

pub fn quit(tab: BrowserTab) {
  tab.click("Pause")
  tab.click(css("dialog button", showing: "Quit"))
}
