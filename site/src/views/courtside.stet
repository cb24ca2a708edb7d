// The parts that go around the court whenever the person is playing.
import icons { Icon }
import widgets/dialog
import ../rules/commentary { opponent_name }
import ../state/navigation
import ../state/pausing
import ../state/profile
import ../state/session
import ./pointer
import ./rally_list { RallyList }

// The children say how things stand, above the rally's words.
pub view CourtPanel(children: view()) {
  <aside class="panel">
    <header on.mousedown={pointer.keep_focus(event)}>
      <h1>"Five Lane Word Tennis"</h1>
      <button
        class="ghost icon"
        aria-label="Mute"
        aria-pressed={profile.is_muted}
        title="Mute"
        on.click={profile.toggle_sound()}
      >
        <Icon name={if profile.is_muted { icons.volume_x } else { icons.volume_2 }}/>
      </button>
      <button class="ghost icon" aria-label="Pause" title="Pause (Esc)" on.click={pausing.pause()}>
        <Icon name={icons.pause}/>
      </button>
    </header>
    children()
    if session.standing?.point is some(point) {
      <RallyList
        title="This rally"
        played={point.rally}
        shown={point.shots_struck()}
        opponent={opponent_name(point.level)}
      />
    }
  </aside>
}

// The Escape that opened this mustn't close it too, by repeating. A click outside closes it as
// well, and may be over a key.
pub view PauseDialog(quit_label: Str) {
  <dialog.Dialog
    aria-label="Paused"
    on.close={pausing.resume()}
    on.click={if event.target_is_self { pointer.ignore_rest_of(event) }}
    on.keydown.escape={if event.repeat { event.prevent_default() }}
  >
    <h2>"Play is suspended"</h2>
    <p>"The clock is stopped until you come back."</p>
    <footer>
      <button on.click={navigation.show_lobby()}>{quit_label}</button>
      <button class="primary" autofocus on.click={pausing.resume()}>"Resume"</button>
    </footer>
  </dialog.Dialog>
}
