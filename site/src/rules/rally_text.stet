// How a rally is written down, for a link, the best rally or the basket.
import ./dictionary { has_only_letters }
import ./rally { Rally, Shot, Side }
import ./word { Word }

// Gives a text such as "human-stare-share", which names the server and then each word.
pub fn write(rally: Rally) -> Text {
  claim spells(result.bytes.parts('-'), rally.server, rally.shots)

  var text = Text(rally.server.name)
  proof parts_one(text.bytes, '-')
  for shot in rally.shots {
    proof has_only_letters(shot.word)
    text.add("-{shot.word}")
  }

  text
}

spec fn spells(parts: [[u8]], server: Side, shots: [Shot]) -> Bool {
  parts.size == shots.size + 1
    and parts[0] == server.name.bytes
    and every i in 0..shots.size { parts[i + 1] == shots[i].word.bytes }
}

// The text may come from anywhere, so this plays the rally again, and gives none if it breaks a
// rule.
pub fn parse(text: Str) -> Rally? {
  claim never panics
  claim if result is some(found) { spells(text.bytes.parts('-'), found.server, found.shots) }
  claim every meant: Rally {
    if spells(text.bytes.parts('-'), meant.server, meant.shots) { result == meant }
  }

  parts = text.split('-').list()
  if parts.size < 2 { return none }
  var rally = try Rally.serve(try Side.from_name(parts[0]), try Word.of(parts[1]))
  for at in 2..parts.size {
    invariant spells(text.bytes.parts('-')[..at], rally.server, rally.shots)
    invariant every meant: Rally {
      if spells(text.bytes.parts('-'), meant.server, meant.shots) {
        rally.server == meant.server and rally.shots == meant.shots[..at - 1]
      }
    }

    reply = try Word.of(parts[at])
    rally.play(reply) catch _ { return none }
  }

  rally
}

pub proof fn reads_back_as_written(rally: Rally) { claim parse(write(rally)) == rally }
