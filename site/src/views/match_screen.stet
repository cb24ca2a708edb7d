import icons { Icon }
import widgets/dialog
import ../rules/commentary { opponent_name }
import ../rules/contest { Contest }
import ../state/navigation
import ../state/session
import ./call_bar { CallBar }
import ./keyboard { Keyboard }
import ./rally_list { RallyList }
import ./scoreboard { Scoreboard }
import ./sounds { Sounds }
import ../state/profile

pub view MatchScreen(current: Contest) {
  <aside class="panel">
    <header>
      <h1>"Five Lane Word Tennis"</h1>
      <button
        class="ghost icon"
        aria-label="Mute"
        aria-pressed={profile.is_muted}
        title="Mute"
        on.click={profile.toggle_sound()}
      >
        <Icon name={if profile.is_muted { icons.volume_x } else { icons.volume_2 }}/>
      </button>
      <button class="ghost icon" aria-label="Pause" title="Pause (Esc)" on.click={session.pause()}>
        <Icon name={icons.pause}/>
      </button>
    </header>
    <Scoreboard score={current.score} level={current.level}/>
    if current.point() is some(point) {
      <RallyList
        title="This rally"
        played={point.rally}
        shown={point.shots_struck()}
        opponent={opponent_name(current.level)}
      />
    }
  </aside>
  <CallBar current={current}/>
  <Keyboard/>
  <Sounds/>
  if session.is_paused { <PauseDialog/> }
}

// The Escape that opened this mustn't close it too, by repeating.
view PauseDialog() {
  <dialog.Dialog
    aria-label="Paused"
    on.close={session.resume()}
    on.keydown.escape={if event.repeat { event.prevent_default() }}
  >
    <h2>"Play is suspended"</h2>
    <p>"The clock is stopped until you come back."</p>
    <footer>
      <button on.click={navigation.show_lobby()}>"Quit the match"</button>
      <button class="primary" autofocus on.click={session.resume()}>"Resume"</button>
    </footer>
  </dialog.Dialog>
}
