// What the court shows, which is a match or a round while it's being played, and otherwise a
// replay.
import ../scene/entry { Entry, turn_of }
import ../scene/live_play
import ./projector
import ./session
import ./typing

// A refused word stays on the court for this long, unless another is begun.
const refusal_time = 500

const cheer_time = 2_200.0

pub live level = session.standing?.level else projector.level

pub live scene = if session.standing is some(standing) {
  live_play.scene_of(standing.point)
} else {
  projector.scene
}

// The crowd is on the person's side, so it only leaps up when the computer misses.
pub live cheer = if @scene.receiver == :computer {
  min(@scene.since_miss / cheer_time, 1.0)
} else {
  0.0
}

pub live entry = current_entry()

fn current_entry() -> Entry? {
  standing = try session.standing
  if not standing.awaits_human { return none }
  turn = standing.point.map(point => turn_of(point, standing.wants_hints))
  if typing.refused is some(refused) and refused.age < refusal_time and typing.typed.is_empty() {
    return Entry { typed: refused.attempt, since_refused: F64(refused.age), turn }
  }

  Entry { typed: typing.typed, turn }
}
