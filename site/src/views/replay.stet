// What goes around the court during a replay.
import browser
import icons { Icon }
import widgets/toasts
import ../rules/rally_text
import ../state/navigation
import ../state/projector
import ./rally_list { RallyList }

// The words of the rally that's being replayed, each of which appears as it's hit.
pub view ReplayedWords(opponent: Str, person: Str = "You") {
  <RallyList
    title="Best rally · {projector.rally.shots.size.with_noun("shot", "shots")}"
    played={projector.rally}
    shown={projector.scene.shots_struck}
    opponent={opponent}
    person={person}
  />
  <button on.click={await copy_link()}><Icon name={icons.link}/>"Copy a link to this rally"</button>
}

pub view ReplayBadge() { <p class="replay-badge">"Replay"</p> }

pub view ReplayScreen(title: Str, person: Str) {
  <ReplayBadge/>
  <aside class="panel">
    <h1 class="banner">{title}</h1>
    <div class="buttons">
      <button class="primary" autofocus on.click={navigation.show_lobby()}>"Try to beat it"</button>
    </div>
    <ReplayedWords opponent="Robot" person={person}/>
  </aside>
}

fn copy_link() {
  page_address = "{window.location.origin}{window.location.pathname}"
  link = "{page_address}?rally={rally_text.write(projector.rally)}"
  if await Clipboard.write(link) {
    toasts.show("Link copied", kind: :success)
  } else {
    toasts.show("This browser wouldn't copy the link, which is {link}", duration: 0s)
  }
}
