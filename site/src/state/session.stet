// The match that's being played, and the way through to practice.
import router
import ../rules/basket { Basket }
import ../rules/commentary
import ../rules/contest { Contest }
import ../rules/dictionary { Level }
import ../rules/highlight
import ../rules/point { Point }
import ../rules/timing { Pace }
import ../rules/word { Word }
import ./missed_balls
import ./practice
import ./profile

// Someone who is still typing as the point ends shouldn't skip its result by accident.
const time_before_next_point = 700

pub var current: Contest? = none

// The point that's being played, or that has just ended.
pub live point: Point? = @current?.point() else practice.current?.point

pub live is_rallying = @point is some(played) and not played.is_over()
live shots_so_far = @current?.rally_so_far()?.shots.size else 0
pub live accepts_letters = @current?.awaits_human() else @point?.awaits_human() else false

pub live may_leave_point =
  @point is some(ended) and ended.flight.overtime() >= time_before_next_point

pub live is_match_over = @current?.score.winner() is not none

// A page can go at any moment, and without notice, so no record may be left waiting to be saved.
tested claim if @current?.point() is some(point)
    and (point.rally.last_hitter() == :human or point.flight.is_struck()) {
  not highlight.beats(point.rally, profile.best_rally)
}

// A score, a win and a record all come from a match, so practice can't change them.
tested claim @current is none or practice.current is none

pub fn start(level: Level, pace: Pace) {
  @current = Contest(level, pace, Random.below(1 << 48))
}

// Returns false if there's nothing to practice.
pub fn start_practice() -> Bool {
  end()
  practice.start()
}

pub fn end() {
  @current = none
  practice.end()
}

task ask_before_losing_match {
  run while @current?.is_under_way() else false

  await router.ask_before_leaving("Leave the match? Its score will be lost.")
}

pub fn advance(elapsed: Size) {
  (was_rallying, shots_before) = (@is_rallying, @shots_so_far)
  if edit @current is some(playing) { playing.advance(elapsed) }
  practice.advance(elapsed)
  if @shots_so_far > shots_before { record_rally() }
  if was_rallying and not @is_rallying {
    record_miss()
    record_win()
  }
}

// This is done at each shot, since the rally may never be finished.
fn record_rally() {
  if @current?.rally_so_far() is some(played) { profile.record_rally(played) }
}

fn record_miss() {
  if @current?.missed_ball() is some(missed) { missed_balls.add(missed) }
}

fn record_win() {
  playing = @current else return
  if playing.score.winner() == :human { profile.record_win(playing.level) }
}

pub fn start_next_point() {
  // Taking a word from the basket leaves its ball there.
  claim never uses Storage.set

  kept = basket_to_serve_from()
  if edit @current is some(playing) { playing.start_next_point(kept) }
  practice.feed_next()
}

// Reading the basket judges all of its rallies again, so the person's serve doesn't wait for that.
fn basket_to_serve_from() -> Basket {
  if @current?.score.server() != :computer { return Basket() }
  missed_balls.read_again()
  missed_balls.kept
}

// Gives the reason, if the word is refused.
pub fn try_playing(attempt: Word) -> Text? {
  if edit @current is some(playing) and playing.phase is :choosing_serve(_) {
    if not playing.serve(attempt) { return "{attempt.upper_ascii()} isn't one of your three serves." }
  } else {
    answer(attempt) catch refusal { return commentary.explain_refusal(refusal, attempt) }
  }

  record_rally()
  none
}

fn answer(attempt: Word) {
  if edit @current is some(playing) { playing.answer(attempt) } else { practice.answer(attempt) }
}
