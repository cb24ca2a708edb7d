// A rally, and the rules for what may be played in one.
import ./dictionary { all_words, is_built_in }
import ./rulebook
import ./word { Lane, Word, changed_lane, differ_only_in, is_anagram, lane_count, lanes_between }

// Both players start here, and the serve flies down it.
pub const middle_lane = 2

pub const fewest_serve_returns = 3

// A run of this many lanes leaves a player stranded.
pub const stranding_run = 3

pub type Side = human | computer

pub fn Side.other(self) -> Side {
  if self == :human { :computer } else { :human }
}

// A tweener is tennis's name for a shot between the legs.
pub type Stroke = serve | ordinary | tweener

pub data Shot { word: Word, lane: Lane, stroke: Stroke }

// Why a word can't be played as a return.
pub type Refusal = unknown_word | already_played | not_stranded | too_many_changes

pub type Rally { pub readonly server: Side, pub readonly shots: List<Shot> }
  claim @shots.size >= 1 and @shots[0].stroke == :serve
  claim every shot in @shots { all_words.has(shot.word) }
  // No word appears twice.
  claim every later in 0..@shots.size {
    every earlier in 0..later { @shots[earlier].word != @shots[later].word }
  }
  claim every i in 1..@shots.size { follows(@shots[i - 1].word, @shots[i]) }
  // Every shot was legal when it was played, and flew down the lane that the rules give it.
  claim rulebook.is_serve(@shots[0])
  claim every i in 1..@shots.size { rulebook.may_follow(@shots[..i], @shots[i]) }

spec fn follows(ball: Word, shot: Shot) -> Bool {
  match shot.stroke {
    :serve => false
    :ordinary => differ_only_in(ball, shot.word, shot.lane)
    :tweener => is_permutation(ball.bytes, shot.word.bytes)
  }
}

// This is the only way to start a rally. It gives none for a word that can't be served.
pub fn Rally.serve(server: Side, served: Word) -> Rally? {
  spec shot = Shot { word: served, lane: 2, stroke: :serve }
  claim (result is not none) == (all_words.has(served) and rulebook.is_serve(shot))
  claim if result is some(rally) {
    rally.server == server
      and rally.shots.size == 1
      and rally.shots[0].word == served
      and all_words.count(reply => rally.is_legal(reply)) >= 3
  }

  if not is_built_in(served) { return none }
  shots: List<Shot> = [Shot { word: served, lane: middle_lane, stroke: :serve }]
  returns = find_returns(shots, not has_ordinary_return(shots))
  if returns.size >= fewest_serve_returns { Rally { server, shots } } else { none }
}

// The latest shot, which is the one to be returned.
pub fn Rally.ball(self) -> read Shot { @shots[@shots.size - 1] }

pub fn Rally.hitter(self, index: Int) -> Side {
  claim (result == @server) == (index % 2 == 0)

  if index % 2 == 0 { @server } else { @server.other() }
}

pub fn Rally.last_hitter(self) -> Side {
  claim (result == @server) == (@shots.size % 2 == 1)

  @hitter(@shots.size - 1)
}

pub fn Rally.receiver(self) -> Side {
  claim result != @last_hitter()

  @hitter(@shots.size)
}

// The lane that a shot is hit from, where its hitter then waits for the next ball. The receiver of
// a serve hasn't hit anything yet, so -1 gives the lane that they start in.
pub fn Rally.hit_from(self, index: Int) -> Lane {
  if index >= 1 { @shots[index - 1].lane } else { middle_lane }
}

// How many lanes a shot makes its receiver run.
pub fn Rally.run_for(self, index: Int) -> Int {
  lanes_between(@hit_from(index - 1), @shots[index].lane)
}

pub fn Rally.run(self) -> Int {
  claim result == rulebook.lanes_to_run(@shots)

  @run_for(@shots.size - 1)
}

// The receiver is stranded by a long run, or by having no ordinary return left.
pub fn Rally.is_stranded(self) -> Bool {
  claim result == rulebook.is_stranded(@shots)

  @run() >= stranding_run or not has_ordinary_return(@shots)
}

pub spec fn Rally.is_legal(self, reply: Word) -> Bool { rulebook.is_legal(@shots, reply) }

// Every word that the receiver may play, with the commonest first.
pub fn Rally.legal_returns(self) -> List<Word> {
  claim result == rulebook.legal_returns(@shots)

  find_returns(@shots, @is_stranded())
}

// How many legal returns the opponent would have, if this word were played.
pub fn Rally.count_replies(self, candidate: Word) -> Int {
  proved require @is_legal(candidate)
  claim result == rulebook.replies_left(@shots, candidate)

  var after = copy self
  after.play(candidate) catch _ { panic("only legal returns are weighed") }
  after.legal_returns().size
}

// These take the shots alone, since a serve has to be checked before it's a Rally.
fn find_returns(shots: [Shot], is_stranded: Bool) -> List<Word> {
  proved require shots.size >= 1 and is_stranded == rulebook.is_stranded(shots)
  claim result == rulebook.legal_returns(shots)

  ball = shots[shots.size - 1].word
  var found = List<Word>()
  for at, reply in all_words {
    invariant found == all_words[..at].filter(entry => rulebook.is_legal(shots, entry))

    is_return = is_ordinary_return(shots, reply)
      or (is_stranded and is_anagram(ball, reply) and not has_played(shots, reply))
    prove is_return == rulebook.is_legal(shots, reply)
    if is_return { found.push(reply) }
  }

  found
}

fn has_ordinary_return(shots: [Shot]) -> Bool {
  require shots.size >= 1

  all_words.any(reply => is_ordinary_return(shots, reply))
}

fn is_ordinary_return(shots: [Shot], reply: Word) -> Bool {
  require shots.size >= 1
  claim result
    == (rulebook.differ_in_one_lane(shots[shots.size - 1].word, reply)
      and rulebook.is_new(shots, reply))

  changed_lane(shots[shots.size - 1].word, reply) is not none and not has_played(shots, reply)
}

fn has_played(shots: [Shot], reply: Word) -> Bool { shots.any(shot => shot.word == reply) }

pub fn Rally.play(edit self, reply: Word) {
  claim succeeds == (old self).is_legal(reply)
  claim if fails { identical(self, old self) }
  claim if succeeds {
    @server == old @server
      and @shots == old @shots + [rulebook.shot_for(old @shots, reply)]
      and @ball().word == reply
  }

  // The reason that's given for a refusal is true.
  spec ball = (old self).ball().word
  claim if fails :unknown_word { not all_words.has(reply) }
  claim if fails :already_played { not rulebook.is_new(@shots, reply) }
  claim if fails :too_many_changes {
    ball != reply and not rulebook.differ_in_one_lane(ball, reply)
  }

  claim if fails :not_stranded {
    is_permutation(ball.bytes, reply.bytes) and not rulebook.is_stranded(@shots)
  }

  if not is_built_in(reply) { fail Refusal.unknown_word }
  if has_played(@shots, reply) { fail Refusal.already_played }
  if changed_lane(@ball().word, reply) is some(lane) {
    @shots.push(Shot { word: reply, lane, stroke: :ordinary })
    return
  }

  if not is_anagram(@ball().word, reply) { fail Refusal.too_many_changes }
  if not @is_stranded() { fail Refusal.not_stranded }
  lane = tweener_lane(@ball().word, reply, @hit_from(@shots.size - 1))
  @shots.push(Shot { word: reply, lane, stroke: :tweener })
}

// An anagram changes several lanes, and flies down whichever of them is farthest from the opponent.
// A tie goes to the left.
fn tweener_lane(from: Word, to: Word, opponent: Lane) -> Lane {
  claim if from != to { result == rulebook.lane_for(from, to, opponent) }
  claim every lane in 0..lane_count {
    if from[lane] != to[lane] {
      from[result] != to[result] and (result - opponent).abs() >= (lane - opponent).abs()
    }
  }

  var farthest: Lane = 0, longest_run = -1
  for lane in 0..lane_count {
    if from[lane] != to[lane] and lanes_between(opponent, lane) > longest_run {
      farthest = lane
      longest_run = lanes_between(opponent, lane)
    }
  }

  farthest
}
