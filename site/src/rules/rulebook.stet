// The rules of a rally, as the claims read them. Nothing here runs, and it calls none of the code
// that it judges. Its numbers are written out, so that a changed constant breaks a proof.
//
// `shots` is always a rally so far, whose last shot is the ball to be returned.
import ./dictionary { all_words }
import ./rally { Shot }
import ./word { Lane, Word, differ_only_in }

pub spec fn differ_in_one_lane(from: Word, to: Word) -> Bool {
  any lane in 0..5 { differ_only_in(from, to, lane) }
}

pub spec fn is_new(shots: [Shot], reply: Word) -> Bool {
  every shot in shots { shot.word != reply }
}

// Each side waits where its last ball came, or in the middle until one has.
pub spec fn hitter_lane(shots: [Shot]) -> Lane {
  if shots.size >= 2 { shots[shots.size - 2].lane } else { 2 }
}

pub spec fn lanes_to_run(shots: [Shot]) -> Int {
  require shots.size >= 1

  waiting_in = if shots.size >= 3 { shots[shots.size - 3].lane } else { 2 }
  (shots[shots.size - 1].lane - waiting_in).abs()
}

pub spec fn is_stranded(shots: [Shot]) -> Bool {
  require shots.size >= 1

  has_ordinary_return = any reply in all_words {
    differ_in_one_lane(shots[shots.size - 1].word, reply) and is_new(shots, reply)
  }

  lanes_to_run(shots) >= 3 or not has_ordinary_return
}

pub spec fn is_legal(shots: [Shot], reply: Word) -> Bool {
  require shots.size >= 1

  ball = shots[shots.size - 1].word
  is_tweener = is_stranded(shots) and is_permutation(ball.bytes, reply.bytes)
  all_words.has(reply) and is_new(shots, reply) and (differ_in_one_lane(ball, reply) or is_tweener)
}

pub spec fn legal_returns(shots: [Shot]) -> [Word] {
  require shots.size >= 1

  all_words.filter(reply => is_legal(shots, reply))
}

// A return flies down the changed lane that's farthest from the opponent, or the left one in a tie.
// An ordinary return has only one to choose from.
pub spec fn flies_down(ball: Word, reply: Word, opponent: Lane, lane: Lane) -> Bool {
  ball[lane] != reply[lane] and every other in 0..5 {
    ball[other] == reply[other]
      or (other - opponent).abs() < (lane - opponent).abs()
      or ((other - opponent).abs() == (lane - opponent).abs() and lane <= other)
  }
}

// The shot that a legal reply makes.
pub spec fn shot_for(shots: [Shot], reply: Word) -> Shot {
  require shots.size >= 1

  ball = shots[shots.size - 1].word
  Shot {
    word: reply,
    lane: lane_for(ball, reply, hitter_lane(shots)),
    stroke: if differ_in_one_lane(ball, reply) { :ordinary } else { :tweener },
  }
}

pub spec fn lane_for(ball: Word, reply: Word, opponent: Lane) -> Lane {
  claim if ball != reply { flies_down(ball, reply, opponent, result) }

  for lane in 0..4 {
    if flies_down(ball, reply, opponent, lane) { return lane }
  }

  4
}

pub spec fn is_serve(shot: Shot) -> Bool {
  shot.stroke == :serve and shot.lane == 2 and legal_returns([shot]).size >= 3
}

pub spec fn may_follow(shots: [Shot], next: Shot) -> Bool {
  require shots.size >= 1

  is_legal(shots, next.word) and next == shot_for(shots, next.word)
}

// How many legal returns the opponent would have, if this word were played.
pub spec fn replies_left(shots: [Shot], reply: Word) -> Int {
  require shots.size >= 1

  legal_returns(shots + [shot_for(shots, reply)]).size
}

// Whatever the receiver does with this serve, the server has a legal reply.
pub spec fn is_safe_serve(shots: [Shot]) -> Bool {
  require shots.size == 1

  every reply in legal_returns(shots) { replies_left(shots, reply) > 0 }
}
