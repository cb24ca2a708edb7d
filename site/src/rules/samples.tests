// Rallies, balls and baskets for the tests, from their words.
import ./basket { Ball, Basket, Stars }
import ./dictionary { Level, all_words }
import ./rally { Rally, Side }
import ./word { Word }

// Plays out a rally such as "stare share shore".
pub fn rally_of(text: Str, server: Side = :human) -> Rally {
  words = text.words().list().map(part => Word.of(part) else panic("{part} isn't five letters"))
  var played = Rally.serve(server, words[0]) else panic("{words[0]} can't be served")
  for reply in words[1..] {
    played.play(reply) catch _ { panic("{reply} was refused") }
  }

  played
}

// The last word of a rally such as "leaks leaps", which the computer hit.
pub fn ball_of(text: Str, stars: Stars = 0, opponent: Level = :rookie) -> Ball {
  server = if text.words().list().size % 2 == 0 { Side.human } else { Side.computer }
  Ball.of(rally_of(text, server: server), opponent, stars: stars) else panic("{text} has no return")
}

// This many serves of the computer's, each of a different word.
pub fn served_balls(count: Int) -> List<Ball> {
  var balls = List<Ball>()
  for word in all_words {
    if balls.size == count { break }
    if Rally.serve(:computer, word) is not none { balls.push(ball_of(word)) }
  }

  balls
}

pub fn basket_of(balls: [Ball]) -> Basket {
  var filled = Basket()
  for ball in balls { filled.add(ball) }
  filled
}
