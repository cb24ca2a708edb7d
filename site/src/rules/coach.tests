import random
import ./helpers { rally_of }

fn hint_after(words: Str, time: Int) -> Text? {
  var rng = random.new(1)
  var played = Point(rally_of(words), :rookie, :standard, edit rng)
  played.advance(point.toss_time + time, edit rng)
  hint(played)
}

test "the hint waits for half of the time, and hides the letter to change" {
  expect hint_after("apply apple", 6_999) is none
  expect hint_after("apply apple", 7_000) == "a?ple"
}

test "the hint for an anagram is its first two letters" {
  expect hint_after("demon lemon", 7_000) == "me???"
}
