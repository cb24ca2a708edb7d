// Which screen is showing, and the moves from one to another.
import router
import widgets/toasts
import ../rules/rally_text
import ./pausing
import ./practice
import ./profile
import ./projector
import ./session
import ./typing

pub type Screen = lobby | court | results | round_results | personal_best | shared_rally

pub var screen = Screen.lobby

pub fn show_lobby() {
  if @screen == :shared_rally { router.replace("?") }
  session.end()
  typing.clear()
  pausing.resume()
  projector.show(projector.exhibition())
  @screen = :lobby
}

pub fn start_match() {
  session.start(profile.level, profile.pace)
  @screen = :court
}

// Another tab may have changed the profile since, so this goes by the match that was just played.
pub fn start_rematch() {
  played = session.current else return
  session.start(played.level, played.pace)
  @screen = :court
}

// Another tab may have just emptied the basket.
pub fn start_practice() {
  if session.start_practice() { @screen = :court } else { show_lobby() }
}

pub fn leave_point() {
  if not session.may_leave_point { return }
  if session.is_match_over { return show_results() }
  if practice.current?.is_on_last_ball() == true { return show_round_results() }
  session.start_next_point()
}

fn show_round_results() {
  projector.show(projector.exhibition())
  @screen = :round_results
}

fn show_results() {
  best = session.current?.best_rally() else return
  projector.show(best)
  @screen = :results
}

pub fn show_personal_best() {
  projector.show(profile.best_rally else return)
  @screen = :personal_best
}

task open_shared_rally {
  text = router.query("rally") else return
  if rally_text.parse(text) is some(shared) {
    projector.show(shared)
    @screen = :shared_rally
  } else {
    toasts.show("That link doesn't hold a legal rally.", kind: :warning)
  }
}
