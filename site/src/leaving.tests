import test_tabs { BrowserTab }
import ./helpers { let_time_run_out, serve_until_returned, start_match }

with test_tabs

fn is_asked(tab: BrowserTab) -> Bool {
  tab.reload()
  tab.browser_messages() == ["Leave site?"]
}

test "the browser asks before a reload ends a match" {
  tab = start_match()
  serve_until_returned(tab)
  let_time_run_out(tab)
  expect is_asked(tab)
}
