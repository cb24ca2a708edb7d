// The round that's being practiced, and what it has done to the basket.
import ../rules/basket { Award, stars_to_learn }
import ../rules/round { Round }
import ../rules/word { Word }
import ./missed_balls
import ./profile

pub var current: Round? = none

// There's one of these for each outcome.
var awards: List<Award> = []

// This is none while the ball can still be returned.
pub live award: Award? = @awards.get(@current?.index else 0)
pub live learned = @awards.count(given => given == :stars(stars_to_learn))

pub live stars: Int = match @award {
  some(:stars(given)) => given
  some(:ball_gone) | none => @current.map(playing => missed_balls.stars_of(playing.ball())) else 0
}

// A page can go at any moment, so no outcome may be left waiting to be saved.
tested claim if @current is some(playing) { @awards.size == playing.outcomes.size }

// Returns false if there's nothing to practice.
pub fn start() -> Bool {
  missed_balls.read_again()
  @current = Round.of(missed_balls.kept, profile.pace, profile.wants_hints)
  @awards = []
  @current is not none
}

pub fn end() { @current = none }

pub fn advance(elapsed: Size) {
  if edit @current is some(playing) { playing.advance(elapsed) }
  record_outcome()
}

// Fails with the reason, if the word is refused.
pub fn answer(attempt: Word) {
  if edit @current is some(playing) { playing.answer(attempt) }
  record_outcome()
}

pub fn feed_next() {
  if edit @current is some(playing) { playing.feed_next() }
}

fn record_outcome() {
  playing = @current else return
  unrecorded = playing.outcomes.get(@awards.size) else return
  @awards.push(missed_balls.record(playing.ball().rally, unrecorded))
}
