// Playing a round of practice, and saving its results in the basket.
import ../rules/basket { Award, stars_to_learn }
import ../rules/round { Round }
import ../rules/word { Word }
import ./missed_balls
import ./profile

pub type Practice { pub readonly round: Round, awards: List<Award> = [] }
  // A page can go at any moment, so no outcome may be left waiting to be saved.
  claim @awards.size == @round.outcomes.size

// Gives none if there's nothing to practice.
pub fn start() -> Practice? {
  missed_balls.read_again()
  Practice { round: try Round.of(missed_balls.kept, profile.pace, profile.wants_hints) }
}

// This is none while the ball can still be returned.
pub fn Practice.award(self) -> Award? { @awards.get(@round.index) }

pub fn Practice.count_learned(self) -> Int {
  @awards.count(given => given == :stars(stars_to_learn))
}

pub fn Practice.stars(self) -> Int {
  match @award() {
    some(:stars(given)) => given
    some(:ball_gone) | none => missed_balls.stars_of(@round.ball())
  }
}

pub fn Practice.advance(edit self, elapsed: Size) {
  // Practice saves nothing but the basket, so it can't change a trophy or the best rally.
  claim never uses Storage.set except [missed_balls.record]

  @round.advance(elapsed)
  record_outcome(@round, edit @awards)
}

// Fails with the reason, if the word is refused.
pub fn Practice.answer(edit self, attempt: Word) {
  claim never uses Storage.set except [missed_balls.record]

  @round.answer(attempt)
  record_outcome(@round, edit @awards)
}

pub fn Practice.feed_next(edit self) { @round.feed_next() }

fn record_outcome(round: Round, edit awards: List<Award>) {
  unrecorded = round.outcomes.get(awards.size) else return
  awards.push(missed_balls.record(round.ball().rally, unrecorded))
}
