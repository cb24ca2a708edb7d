// How the computer chooses its shots.
//
// Each legal word that it knows takes a random time to come to mind. Of those that come before the
// ball does, it plays the one that leaves the fewest replies. So a long run costs it just what it
// costs a person: it thinks of fewer words, or of none.
import random { Rng }
import ./dictionary { Level }
import ./rally { Rally }
import ./timing { computer_time }
import ./word { Word }

// The longest that a word can take to come to mind.
table slowest_recall(level: Level) -> Int {
  :rookie => 3_200
  :club   => 2_700
  :pro    => 2_300
  :legend => 2_000
}

// Gives none if the computer misses the ball.
pub fn choose_return(rally: Rally, level: Level, edit rng: Rng) -> Word? {
  claim if result is some(reply) { level.knows(reply) and rally.is_legal(reply) }

  toughest(rally, recall_in_time(rally, level, edit rng))
}

fn recall_in_time(rally: Rally, level: Level, edit rng: Rng) -> List<Word> {
  claim every reply in result { level.knows(reply) and rally.is_legal(reply) }

  time = computer_time(rally.run())
  var recalled = List<Word>()
  for reply in rally.legal_returns() {
    if level.knows(reply) and rng.below(slowest_recall(level)) < time { recalled.push(reply) }
  }

  recalled
}

fn toughest(rally: Rally, candidates: [Word]) -> Word? {
  claim (result is none) == candidates.is_empty()
  claim if result is some(chosen) {
    candidates.has(chosen)
      and every other in candidates { count_replies(rally, chosen) <= count_replies(rally, other) }
  }

  candidates.min_by(candidate => count_replies(rally, candidate))
}

// How many legal returns the opponent would have, if this word were played.
fn count_replies(rally: Rally, candidate: Word) -> Int {
  var after = copy rally
  after.play(candidate) catch _ { panic("only legal returns are weighed") }
  after.legal_returns().size
}
