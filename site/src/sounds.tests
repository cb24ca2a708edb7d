import test_tabs { wait }
import ./rules/samples { ball_of }
import ./testing/court { let_time_run_out, type_word, wait_for_turn }
import ./testing/matches { serve_until_returned, start_match }
import ./testing/pages { open_with_balls }
import ./testing/rounds { return_ball, start_round }
import ./views/speakers { Speakers }

with test_tabs, Speakers = FakeSpeakers {}

data FakeSpeakers {}

FakeSpeakers is Speakers {
  fn play_tone(self, _first: F64, _last: F64, _length: F64, _volume: F64, _delay: F64) {}
  fn applaud(self, _volume: F64) {}
  fn silence(self) {}
}

test "each shot and refusal makes a tone, and each point applause, unless the game is muted" {
  is_muted = each(false, true)
  tab = start_match()
  if is_muted { tab.click("Mute") }
  serve_until_returned(tab)
  type_word(tab, "qqqqq")
  let_time_run_out(tab)
  heard = (Speakers.play_tone.calls.size, Speakers.applaud.calls.size)
  expect heard == if is_muted { (0, 0) } else { (3, 1) }
}

test "a word that's refused twice buzzes twice" {
  tab = start_match()
  type_word(tab, "zebrazebra")
  expect Speakers.play_tone.calls.size == 2
}

test "each refusal buzzes once, at its fifth letter, and no other key does" {
  set_time_limit(120s)
  tab = start_match()
  if each(false, true) { serve_until_returned(tab) }
  for attempt in ["zebra", "qqqqq", "qqqqq", "zebra", "zebra"] {
    before = Speakers.play_tone.calls.size
    type_word(tab, attempt[..4])
    expect Speakers.play_tone.calls.size == before
    type_word(tab, attempt[4..])
    expect Speakers.play_tone.calls.size == before + 1
  }

  heard = Speakers.play_tone.calls.size
  for button in ["Pause", "Quit the match", "Play Pip"] { tab.click(button) }
  expect Speakers.play_tone.calls.size == heard
}

test "Mute cuts off applause that has begun, whichever tab it's pressed in" {
  set_time_limit(120s)
  tab = start_match()
  serve_until_returned(tab)
  let_time_run_out(tab)
  expect Speakers.applaud.calls.size == 1 and Speakers.silence.calls.size == 0
  tabs_open = each(1, 2)
  muting_tab = if tabs_open == 1 { tab } else { start_match() }
  muting_tab.click("Mute")
  wait(200ms)
  expect Speakers.silence.calls.size == tabs_open
}

test "practice sounds as a match does, from the shot that leads up to each ball" {
  set_time_limit(120s)
  tab = open_with_balls([ball_of("leaks leaps"), ball_of("prime prize pride bride")])
  start_round(tab)
  type_word(tab, "qqqqq")
  return_ball(tab, "leads")
  expect (Speakers.play_tone.calls.size, Speakers.applaud.calls.size) == (4, 1)
  tab.press("enter")
  expect wait_for_turn(tab) and Speakers.play_tone.calls.size == 6
}
