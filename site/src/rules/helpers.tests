import ./rally { Rally, Side }
import ./word { Word }

// Plays out a rally such as "stare share shore".
pub fn rally_of(text: Str, server: Side = :human) -> Rally {
  words = text.words().list().map(part => Word.of(part) else panic("{part} isn't five letters"))
  var played = Rally.serve(server, words[0]) else panic("{words[0]} can't be served")
  for reply in words[1..] {
    played.play(reply) catch _ { panic("{reply} was refused") }
  }

  played
}
