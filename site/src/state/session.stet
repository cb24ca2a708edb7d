// What's being played. The clock, the keys and the picture all go through this file, so that they
// needn't ask whether it's a match or a round.
import ../rules/contest { Contest }
import ../rules/dictionary { Level }
import ../rules/highlight
import ../rules/point { Point }
import ../rules/word { Word }
import ./match_play
import ./practice { Practice }
import ./profile

// Someone who is still typing as the point ends shouldn't skip its result by accident.
const time_before_next_point = 700

pub type Play = contest(Contest) | practice(Practice)

// What a match and a round have in common.
pub data Standing {
  // The point that's being played, or that has just ended. It's none while a serve is being chosen.
  point: Point?,
  level: Level,
  awaits_human: Bool,
  wants_hints: Bool,
  // Whether the results come after this point.
  is_last_point: Bool,
}

pub var current: Play? = none

pub live standing = @current.map(play => standing_of(play))
pub live accepts_letters = @standing?.awaits_human else false
pub live is_rallying = @standing?.point is some(played) and not played.is_over()

pub live may_leave_point =
  @standing?.point is some(ended) and ended.flight.overtime() >= time_before_next_point

// A page can go at any moment, and without notice, so no record may be left waiting to be saved.
tested claim if @current is some(:contest(playing))
    and playing.point() is some(point)
    and (point.rally.last_hitter() == :human or point.flight.is_struck()) {
  not highlight.beats(point.rally, profile.best_rally)
}

fn standing_of(play: Play) -> Standing {
  match play {
    :contest(playing) => Standing {
      point: playing.point(),
      level: playing.level,
      awaits_human: playing.awaits_human(),
      wants_hints: profile.wants_hints,
      is_last_point: playing.score.winner() is not none,
    }
    :practice(playing) => Standing {
      point: playing.round.point,
      level: playing.round.point.level,
      awaits_human: playing.round.point.awaits_human(),
      wants_hints: playing.round.wants_hints,
      is_last_point: playing.round.is_on_last_ball(),
    }
  }
}

pub fn start(take play: Play) { @current = play }

pub fn end() { @current = none }

pub fn advance(elapsed: Size) {
  // Taking nothing out of the var would still count as a change, in each of a replay's frames.
  if @current is none { return }
  change(play => match edit play {
    :contest(playing) => match_play.advance(edit playing, elapsed)
    :practice(playing) => playing.advance(elapsed)
  })
}

// Fails with the reason, if the word is refused.
pub fn play_word(attempt: Word) {
  change(play => match edit play {
    :contest(playing) => match_play.play_word(edit playing, attempt)
    :practice(playing) => playing.answer(attempt)
  })
}

pub fn start_next_point() {
  // Taking a word from the basket leaves its ball there.
  claim never uses Storage.set

  change(play => match edit play {
    :contest(playing) => match_play.start_next_point(edit playing)
    :practice(playing) => playing.feed_next()
  })
}

// Stet doesn't let code reach the browser's storage while it edits a var, so the play is taken out
// and put back. Editing a copy would have every row of a long rally drawn again in each frame.
fn change<E>(make_change: fn(edit Play) fails E) {
  var changed = @current.take() else return
  make_change(edit changed) catch failure {
    @current = changed
    fail failure
  }

  @current = changed
}
