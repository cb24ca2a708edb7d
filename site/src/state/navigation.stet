// Which screen is showing, and the moves from one to another.
import ./profile
import ./projector
import ./session

pub type Screen = lobby | court | results

pub var screen = Screen.lobby

pub fn show_lobby() {
  session.end()
  projector.show(projector.exhibition())
  @screen = :lobby
}

pub fn start_match() {
  session.start(profile.level, profile.pace)
  @screen = :court
}

// Another tab may have changed the profile since, so this goes by the match that was just played.
pub fn start_rematch() {
  played = session.current else return
  session.start(played.level, played.pace)
  @screen = :court
}

pub fn show_results() {
  best = session.current?.best_rally() else return
  projector.show(best)
  @screen = :results
}
