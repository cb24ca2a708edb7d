// What the court shows, which is the match if there is one, and otherwise a replay.
import ../scene/live_play
import ./projector
import ./session

pub live scene = if session.current is some(current) {
  some(live_play.scene_of(current.phase))
} else {
  projector.scene
}
