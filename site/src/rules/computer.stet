// How the computer chooses its shots.
//
// Each legal word that it knows takes a random time to come to mind. Of those that come before the
// ball does, it plays the one that leaves the fewest replies. So a long run costs it just what it
// costs a person: it thinks of fewer words, or of none.
import random { Rng }
import ./dictionary { Level }
import ./rally { Rally }
import ./rulebook { replies_left }
import ./word { Word }

// A word, and how long it takes to come to mind.
pub data Thought { word: Word, time: Int }

// The longest that a word can take to come to mind.
pub table slowest_recall(level: Level) -> Int {
  :rookie => 3_200
  :club   => 2_700
  :pro    => 2_300
  :legend => 2_000
}

pub proof fn higher_level_is_no_weaker(lower: Level, higher: Level, entry: Word) {
  require Int(lower) < Int(higher)
  claim slowest_recall(higher) < slowest_recall(lower)
  claim if lower.knows(entry) { higher.knows(entry) }
}

// This is all of the computer's luck, so that a claim can say just what it then plays.
pub fn think(rally: Rally, level: Level, edit rng: Rng) -> List<Thought> {
  claim are_thoughts_of(result, rally, level)

  known = rally.legal_returns().filter(reply => level.knows(reply))
  var thoughts = List<Thought>()
  for at, reply in known {
    invariant thoughts.size == at
    invariant every i in 0..at {
      thoughts[i].word == known[i] and 0 <= thoughts[i].time < slowest_recall(level)
    }

    thoughts.push(Thought { word: reply, time: rng.below(slowest_recall(level)) })
  }

  thoughts
}

// Every legal word of the level comes to mind sooner or later, and no other does.
pub spec fn are_thoughts_of(thoughts: [Thought], rally: Rally, level: Level) -> Bool {
  has_no_other = every thought in thoughts {
    rally.is_legal(thought.word)
      and level.knows(thought.word)
      and 0 <= thought.time < slowest_recall(level)
  }

  has_no_other and every reply in rulebook.legal_returns(rally.shots) {
    if level.knows(reply) {
      any thought in thoughts { thought.word == reply }
    }
  }
}

// Gives none if the computer misses the ball.
pub fn choose_return(rally: Rally, thoughts: [Thought], time: Int) -> Word? {
  proved require every thought in thoughts { rally.is_legal(thought.word) }
  claim is_best_choice(result, rally, thoughts, time)

  var toughest: Word? = none, fewest = 0
  for at, thought in thoughts {
    invariant is_best_choice(toughest, rally, thoughts[..at], time)
    invariant if toughest is some(best) { fewest == replies_left(rally.shots, best) }

    if thought.time >= time { continue }
    replies = rally.count_replies(thought.word)
    if toughest is none or replies < fewest {
      toughest = thought.word
      fewest = replies
    }
  }

  toughest
}

pub spec fn is_best_choice(choice: Word?, rally: Rally, thoughts: [Thought], time: Int) -> Bool {
  chosen = choice else return every thought in thoughts { thought.time >= time }
  came_in_time = any thought in thoughts { thought.word == chosen and thought.time < time }
  came_in_time and every other in thoughts {
    other.time >= time or replies_left(rally.shots, chosen) <= replies_left(rally.shots, other.word)
  }
}
