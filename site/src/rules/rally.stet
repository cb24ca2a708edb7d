// A rally, and the rules for what may be played in one.
import ./dictionary { all_words, is_built_in }
import ./word { Lane, Word, changed_lane, differ_only_in, is_anagram, lane_count, lanes_between }

// Both players start here, and the serve flies down it.
pub const middle_lane = 2

pub const fewest_serve_returns = 3

// A run of this many lanes leaves a player stranded.
pub const stranding_run = 3

pub type Side = human | computer

pub fn Side.other(self) -> Side {
  if self == :human { :computer } else { :human }
}

// A tweener is tennis's name for a shot between the legs.
pub type Stroke = serve | ordinary | tweener

pub data Shot { word: Word, lane: Lane, stroke: Stroke }

// Why a word can't be played as a return.
pub type Refusal = unknown_word | already_played | not_stranded | too_many_changes

pub type Rally { pub readonly server: Side, pub readonly shots: List<Shot> }
  claim @shots.size >= 1 and @shots[0].stroke == :serve
  claim every shot in @shots { all_words.has(shot.word) }
  // No word appears twice.
  claim every later in 0..@shots.size {
    every earlier in 0..later { @shots[earlier].word != @shots[later].word }
  }
  claim every i in 1..@shots.size { follows(@shots[i - 1].word, @shots[i]) }

spec fn follows(ball: Word, shot: Shot) -> Bool {
  match shot.stroke {
    :serve => false
    :ordinary => differ_only_in(ball, shot.word, shot.lane)
    :tweener => is_permutation(ball.bytes, shot.word.bytes)
  }
}

// This is the only way to start a rally. It gives none for a word that can't be served.
pub fn Rally.serve(server: Side, served: Word) -> Rally? {
  claim if result is some(rally) {
    rally.server == server
      and rally.shots.size == 1
      and rally.shots[0].word == served
      and all_words.count(reply => rally.is_legal(reply)) >= 3
  }

  if not is_built_in(served) { return none }
  rally = Rally { server, shots: [Shot { word: served, lane: middle_lane, stroke: :serve }] }
  if rally.legal_returns().size >= fewest_serve_returns { rally } else { none }
}

// The latest shot, which is the one to be returned.
pub fn Rally.ball(self) -> read Shot { @shots[@shots.size - 1] }

pub fn Rally.hitter(self, index: Int) -> Side {
  if index % 2 == 0 { @server } else { @server.other() }
}

pub fn Rally.last_hitter(self) -> Side { @hitter(@shots.size - 1) }

pub fn Rally.receiver(self) -> Side { @hitter(@shots.size) }

// The lane that a shot is hit from, where its hitter then waits for the next ball. The receiver of
// a serve hasn't hit anything yet, so -1 gives the lane that they start in.
pub fn Rally.hit_from(self, index: Int) -> Lane {
  if index >= 1 { @shots[index - 1].lane } else { middle_lane }
}

// How many lanes a shot makes its receiver run.
pub fn Rally.run_for(self, index: Int) -> Int {
  lanes_between(@hit_from(index - 1), @shots[index].lane)
}

pub fn Rally.run(self) -> Int { @run_for(@shots.size - 1) }

fn Rally.has_played(self, reply: Word) -> Bool { @shots.any(shot => shot.word == reply) }

fn Rally.is_ordinary_return(self, reply: Word) -> Bool {
  claim result == (differ_in_one_lane(@ball().word, reply) and @is_new(reply))

  changed_lane(@ball().word, reply) is not none and not @has_played(reply)
}

// The receiver is stranded by a long run, or by having no ordinary return left.
pub fn Rally.is_stranded(self) -> Bool {
  spec has_ordinary_return = any reply in all_words {
    differ_in_one_lane(@ball().word, reply) and @is_new(reply)
  }

  spec waiting_in = if @shots.size >= 3 { @shots[@shots.size - 3].lane } else { 2 }
  claim result == ((@ball().lane - waiting_in).abs() >= 3 or not has_ordinary_return)

  @run() >= stranding_run or not all_words.any(reply => @is_ordinary_return(reply))
}

spec fn differ_in_one_lane(from: Word, to: Word) -> Bool {
  any lane in 0..lane_count { differ_only_in(from, to, lane) }
}

spec fn Rally.is_new(self, reply: Word) -> Bool {
  every shot in @shots { shot.word != reply }
}

pub spec fn Rally.is_legal(self, reply: Word) -> Bool {
  ball = @ball().word
  is_tweener = @is_stranded() and is_permutation(ball.bytes, reply.bytes)
  all_words.has(reply) and @is_new(reply) and (differ_in_one_lane(ball, reply) or is_tweener)
}

// Every word that the receiver may play, with the commonest first.
pub fn Rally.legal_returns(self) -> List<Word> {
  claim result == all_words.filter(reply => @is_legal(reply))

  is_stranded = @is_stranded()
  all_words.filter(reply => {
    @is_ordinary_return(reply)
      or (is_stranded and is_anagram(@ball().word, reply) and not @has_played(reply))
  })
}

pub fn Rally.play(edit self, reply: Word) {
  claim succeeds == (old self).is_legal(reply)
  claim if fails { identical(self, old self) }
  claim if succeeds {
    @server == old @server and @shots == old @shots + [@ball()] and @ball().word == reply
  }

  if not is_built_in(reply) { fail Refusal.unknown_word }
  if @has_played(reply) { fail Refusal.already_played }
  if changed_lane(@ball().word, reply) is some(lane) {
    @shots.push(Shot { word: reply, lane, stroke: :ordinary })
    return
  }

  if not is_anagram(@ball().word, reply) { fail Refusal.too_many_changes }
  if not @is_stranded() { fail Refusal.not_stranded }
  lane = tweener_lane(@ball().word, reply, @hit_from(@shots.size - 1))
  @shots.push(Shot { word: reply, lane, stroke: :tweener })
}

// An anagram changes several lanes, and flies down whichever of them is farthest from the opponent.
// A tie goes to the left.
fn tweener_lane(from: Word, to: Word, opponent: Lane) -> Lane {
  claim every lane in 0..lane_count {
    if from[lane] != to[lane] {
      from[result] != to[result] and (result - opponent).abs() >= (lane - opponent).abs()
    }
  }

  var farthest: Lane = 0, longest_run = -1
  for lane in 0..lane_count {
    if from[lane] != to[lane] and lanes_between(opponent, lane) > longest_run {
      farthest = lane
      longest_run = lanes_between(opponent, lane)
    }
  }

  farthest
}
