// Playing a match, and saving the records, missed balls and wins that come of it.
import ../rules/basket { Basket }
import ../rules/contest { Contest }
import ../rules/dictionary { Level }
import ../rules/timing { Pace }
import ../rules/word { Word }
import ./missed_balls
import ./profile

// The word isn't one of the serves on offer.
pub data NotOffered {}

pub fn start(level: Level, pace: Pace) -> Contest { Contest(level, pace, Random.below(1 << 48)) }

pub fn advance(edit playing: Contest, elapsed: Size) {
  (was_rallying, shots_before) = (playing.phase is :playing(_), count_shots(playing))
  playing.advance(elapsed)
  if count_shots(playing) > shots_before { record_rally(playing) }
  if was_rallying and playing.phase is :point_over(_) { record_point(playing) }
}

// Serves the word or returns the ball with it. It fails with the reason, if the word is refused.
pub fn play_word(edit playing: Contest, attempt: Word) {
  if playing.phase is :choosing_serve(_) {
    if not playing.serve(attempt) { fail NotOffered {} }
  } else {
    playing.answer(attempt)
  }

  record_rally(playing)
}

pub fn start_next_point(edit playing: Contest) {
  kept = basket_to_serve_from(playing)
  playing.start_next_point(kept)
}

// Reading the basket judges all of its rallies again, so the person's serve doesn't wait for that.
fn basket_to_serve_from(playing: Contest) -> Basket {
  if playing.score.server() != :computer { return Basket() }
  missed_balls.read_again()
  missed_balls.kept
}

fn count_shots(playing: Contest) -> Int { playing.rally_so_far()?.shots.size else 0 }

// This is done at each shot, since the rally may never be finished.
fn record_rally(playing: Contest) {
  if playing.rally_so_far() is some(played) { profile.record_rally(played) }
}

fn record_point(playing: Contest) {
  if playing.missed_ball() is some(missed) { missed_balls.add(missed) }
  if playing.score.winner() == :human { profile.record_win(playing.level) }
}
