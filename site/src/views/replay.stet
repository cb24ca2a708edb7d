import ../state/projector
import ./rally_list { RallyList }

// The words of the rally that's being replayed, each of which appears as it's hit.
pub view ReplayedWords(opponent: Str) {
  <RallyList
    title="Best rally · {projector.rally.shots.size.with_noun("shot", "shots")}"
    played={projector.rally}
    shown={projector.scene.shots_struck}
    opponent={opponent}
  />
}

pub view ReplayBadge() { <p class="replay-badge">"Replay"</p> }
