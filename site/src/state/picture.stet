// What the court shows, which is a match or a round while it's being played, and otherwise a
// replay.
import ../scene/entry { Entry, turn_of }
import ../scene/live_play
import ./navigation
import ./practice
import ./profile
import ./projector
import ./session
import ./typing

// A refused word stays on the court for this long, unless another is begun.
const refusal_time = 500

const cheer_time = 2_200.0

pub live level = session.current?.level else session.point?.level else profile.level

pub live scene = if navigation.screen == :court and session.current is some(current) {
  live_play.scene_of(current.phase)
} else if navigation.screen == :court and session.point is some(fed) {
  live_play.scene_of_point(fed)
} else {
  projector.scene
}

// The crowd is on the person's side, so it only leaps up when the computer misses.
pub live cheer = if @scene.receiver == :computer {
  min(@scene.since_miss / cheer_time, 1.0)
} else {
  0.0
}

pub live entry = current_entry()

fn current_entry() -> Entry? {
  if not session.accepts_letters { return none }
  wants_hints = practice.current?.wants_hints else profile.wants_hints
  turn = session.point.map(point => turn_of(point, wants_hints))
  if typing.refused is some(refused) and refused.age < refusal_time and typing.typed.is_empty() {
    return Entry { typed: refused.attempt, since_refused: F64(refused.age), turn }
  }

  Entry { typed: typing.typed, turn }
}
