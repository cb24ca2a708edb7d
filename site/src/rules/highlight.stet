// Which rally is the best, and how one is written down to be kept or shared.
import ./dictionary { has_only_letters }
import ./rally { Rally, Shot, Side }
import ./word { Word }

pub fn count_tweeners(rally: Rally) -> Int { rally.shots.count(shot => shot.stroke == :tweener) }

// Each shot counts one, and a shot between the legs counts three.
pub fn merit(rally: Rally) -> Int {
  claim result == length_of(rally)

  rally.shots.size + 2 * count_tweeners(rally)
}

spec fn length_of(rally: Rally) -> Int {
  rally.shots.sum(shot => if shot.stroke == :tweener { 3 } else { 1 })
}

// A tie leaves the earlier rally as the best.
pub fn beats(rally: Rally, best: Rally?) -> Bool {
  claim result == not (best is some(other) and length_of(other) >= length_of(rally))

  if best is some(earlier) { merit(rally) > merit(earlier) } else { true }
}

pub fn best_of(rallies: [Rally]) -> Rally? {
  claim is_best_of(result, rallies)

  var best: Rally? = none
  for rally in rallies {
    if beats(rally, best) { best = rally }
  }

  best
}

pub spec fn is_best_of(choice: Rally?, rallies: [Rally]) -> Bool {
  best = choice else return rallies.size == 0
  is_first_so_long = any at in 0..rallies.size {
    rallies[at] == best and every earlier in 0..at { length_of(rallies[earlier]) < length_of(best) }
  }

  is_first_so_long and every rally in rallies { length_of(rally) <= length_of(best) }
}

// Gives a text such as "human-stare-share", which names the server and then each word.
pub fn write(rally: Rally) -> Text {
  claim spells(result.bytes.parts('-'), rally.server, rally.shots)

  var text = Text(rally.server.name)
  proof parts_one(text.bytes, '-')
  for shot in rally.shots {
    proof has_only_letters(shot.word)
    text.add("-{shot.word}")
  }

  text
}

spec fn spells(parts: [[u8]], server: Side, shots: [Shot]) -> Bool {
  parts.size == shots.size + 1
    and parts[0] == server.name.bytes
    and every i in 0..shots.size { parts[i + 1] == shots[i].word.bytes }
}

// The text may come from anywhere, so this plays the rally again, and gives none if it breaks a
// rule.
pub fn parse(text: Str) -> Rally? {
  claim never panics
  claim if result is some(found) { spells(text.bytes.parts('-'), found.server, found.shots) }
  claim every meant: Rally {
    if spells(text.bytes.parts('-'), meant.server, meant.shots) { result == meant }
  }

  parts = text.split('-').list()
  if parts.size < 2 { return none }
  var rally = try Rally.serve(try Side.from_name(parts[0]), try Word.of(parts[1]))
  for at in 2..parts.size {
    invariant spells(text.bytes.parts('-')[..at], rally.server, rally.shots)
    invariant every meant: Rally {
      if spells(text.bytes.parts('-'), meant.server, meant.shots) {
        rally.server == meant.server and rally.shots == meant.shots[..at - 1]
      }
    }

    reply = try Word.of(parts[at])
    rally.play(reply) catch _ { return none }
  }

  rally
}

pub proof fn reads_back_as_written(rally: Rally) { claim parse(write(rally)) == rally }
