import widgets/toasts
import ./state/navigation
import ./state/pausing
import ./state/projector
import ./state/session
import ./state/typing
import ./views/damage_report { DamageReport }
import ./views/lobby { Lobby }
import ./views/match_screen { MatchScreen }
import ./views/practice_screen { PracticeScreen }
import ./views/replay { ReplayScreen }
import ./views/results { MatchResults, RoundResults }
import ./views/speakers { BrowserSpeakers, Speakers }
import ./views/stage { Stage }

with Speakers = BrowserSpeakers {}

// A stall in the browser shouldn't cost anyone their point, so a long gap counts as this much.
const longest_frame = 250

task keep_time {
  var last_frame = (await Window.next_frame()).to_int_clamped()
  loop {
    now = (await Window.next_frame()).to_int_clamped()
    elapsed = (now - last_frame).clamp(0, longest_frame)
    projector.advance(elapsed)
    if not pausing.is_paused {
      session.advance(elapsed)
      typing.advance(elapsed)
    }

    last_frame = now
  }
}

fn press_key(event: KeyEvent) {
  if event.ctrl or event.meta or event.alt or session.current is none { return }
  key = event.key.lower_ascii()
  match key {
    "escape" => if not event.repeat { pausing.pause() }
    "backspace" => typing.erase_letter()
    "enter" if event.target_is_self => if not event.repeat { navigation.leave_point() }
    _ if key.size == 1 and key[0] is 'a'..='z' => {
      // People press Enter after a word out of habit, so no button may be left with the focus.
      Window.focus("arena")
      if not event.repeat { typing.type_letter(key) }
    }
    else => return
  }

  event.prevent_default()
}

view Page() {
  <main
    id="arena"
    tabindex="-1"
    class="arena dark"
    class.in-play={session.current is not none}
    on.keydown={press_key(event)}
  >
    <Stage/>
    match session.current {
      some(:contest(current)) => <MatchScreen current={current}/>
      some(:practice(current)) => <PracticeScreen current={current}/>
      none => <OffCourt/>
    }
    <toasts.ToastList/>
  </main>
}

view OffCourt() {
  <DamageReport/>
  match navigation.screen {
    :lobby => <Lobby/>
    :match_results(finished) => <MatchResults finished={finished}/>
    :round_results(finished) => <RoundResults finished={finished}/>
    :personal_best => <ReplayScreen title="Your best rally" person="You"/>
    :shared_rally => <ReplayScreen title="A friend's rally" person="Friend"/>
  }
}
