// The moves from one screen to another.
import router
import widgets/toasts
import ../rules/contest { Contest }
import ../rules/rally_text
import ./match_play
import ./pausing
import ./practice { Practice }
import ./profile
import ./projector
import ./session
import ./typing

pub type Screen =
  | lobby
  | match_results(Contest)
  | round_results(Practice)
  | personal_best
  | shared_rally

// What shows whenever nothing is being played.
pub var screen = Screen.lobby

pub fn show_lobby() {
  if @screen is :shared_rally { router.replace("?") }
  leave_court()
  projector.show(projector.exhibition())
  @screen = :lobby
}

pub fn start_match() {
  session.start(:contest(match_play.start(profile.level, profile.pace)))
}

// Another tab may have changed the profile since, so this goes by the match that was just played.
pub fn start_rematch(played: Contest) {
  session.start(:contest(match_play.start(played.level, played.pace)))
}

// Another tab may have just emptied the basket.
pub fn start_practice() {
  if practice.start() is some(started) { session.start(:practice(started)) } else { show_lobby() }
}

pub fn leave_point() {
  if not session.may_leave_point { return }
  if session.standing?.is_last_point == true { show_results() } else { session.start_next_point() }
}

fn show_results() {
  played = session.current else return
  match played {
    :contest(finished) => {
      projector.show(finished.best_rally() else return, court: finished.level)
      @screen = :match_results(finished)
    }
    :practice(finished) => {
      projector.show(projector.exhibition(), court: finished.round.point.level)
      @screen = :round_results(finished)
    }
  }

  leave_court()
}

fn leave_court() {
  session.end()
  typing.clear()
  pausing.resume()
}

pub fn show_personal_best() {
  projector.show(profile.best_rally else return)
  @screen = :personal_best
}

task open_shared_rally {
  text = router.query("rally") else return
  if rally_text.parse(text) is some(shared) {
    projector.show(shared)
    @screen = :shared_rally
  } else {
    toasts.show("That link doesn't hold a legal rally.", kind: :warning)
  }
}
