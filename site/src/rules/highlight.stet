// Which rally is the best, and how one is written down to be kept or shared.
import ./rally { Rally, Side }
import ./word { Word }

pub fn count_tweeners(rally: Rally) -> Int { rally.shots.count(shot => shot.stroke == :tweener) }

// Each shot counts one, and a shot between the legs counts three.
pub fn merit(rally: Rally) -> Int {
  claim result == length_of(rally)

  rally.shots.size + 2 * count_tweeners(rally)
}

spec fn length_of(rally: Rally) -> Int {
  rally.shots.sum(shot => if shot.stroke == :tweener { 3 } else { 1 })
}

// A tie leaves the earlier rally as the best.
pub fn beats(rally: Rally, best: Rally?) -> Bool {
  claim result == not (best is some(other) and length_of(other) >= length_of(rally))

  if best is some(earlier) { merit(rally) > merit(earlier) } else { true }
}

pub fn best_of(rallies: [Rally]) -> Rally? {
  claim is_best_of(result, rallies)

  var best: Rally? = none
  for rally in rallies {
    if beats(rally, best) { best = rally }
  }

  best
}

pub spec fn is_best_of(choice: Rally?, rallies: [Rally]) -> Bool {
  best = choice else return rallies.size == 0
  is_first_so_long = any at in 0..rallies.size {
    rallies[at] == best and every earlier in 0..at { length_of(rallies[earlier]) < length_of(best) }
  }

  is_first_so_long and every rally in rallies { length_of(rally) <= length_of(best) }
}

// Gives a text such as "human-stare-share", which names the server and then each word.
pub fn write(rally: Rally) -> Text {
  var text = Text(rally.server.name)
  for shot in rally.shots { text.add("-{shot.word}") }
  text
}

// The text may come from anywhere, so this plays the rally again, and gives none if it breaks a
// rule.
pub fn parse(text: Str) -> Rally? {
  parts = text.split('-').list()
  if parts.size < 2 { return none }
  var rally = try Rally.serve(try Side.from_name(parts[0]), try Word.of(parts[1]))
  for part in parts[2..] {
    reply = try Word.of(part)
    rally.play(reply) catch _ { return none }
  }

  rally
}
