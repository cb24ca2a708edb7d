// The round that's being practiced, and what it has done to the basket.
import ../rules/basket { stars_to_learn }
import ../rules/round { Round }
import ../rules/word { Word }
import ./missed_balls
import ./profile

pub var current: Round? = none

// For each outcome, the stars that it left its ball with, or none if that had left the basket.
var awards: List<Int?> = []

pub live award: Int? = @awards.get(@current?.index else 0) else none
pub live learned = @awards.count(given => given == stars_to_learn)

// Another tab may have changed the ball's stars since the round began.
pub live stars: Int = if @current?.ball() is some(fed) {
  @award
    else missed_balls.kept.balls.first_where(ball => ball.rally == fed.rally)?.stars
    else fed.stars
} else {
  0
}

// A page can go at any moment, so no outcome may be left waiting to be saved.
tested claim if @current is some(playing) { @awards.size == playing.outcomes.size }

// Returns false if there's nothing to practice.
pub fn start() -> Bool {
  missed_balls.read_again()
  @current = Round.of(missed_balls.kept, profile.pace, profile.wants_hints)
  @awards = []
  @current is not none
}

pub fn end() { @current = none }

pub fn advance(elapsed: Size) {
  if edit @current is some(playing) { playing.advance(elapsed) }
  record_outcome()
}

// Fails with the reason, if the word is refused.
pub fn answer(attempt: Word) {
  if edit @current is some(playing) { playing.answer(attempt) }
  record_outcome()
}

pub fn feed_next() {
  if edit @current is some(playing) { playing.feed_next() }
}

fn record_outcome() {
  playing = @current else return
  unrecorded = playing.outcomes.get(@awards.size) else return
  @awards.push(missed_balls.record(playing.ball().rally, unrecorded))
}
