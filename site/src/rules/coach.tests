import random
import ./samples { rally_of }

fn hint_after(words: Str, time: Int) -> Text? {
  var rng = random.new(1)
  var played = Point(rally_of(words), :rookie, :standard, edit rng)
  played.advance(point.toss_time + time)
  hint(played)
}

test "the hint waits for half of the time, and hides the letter to change" {
  expect hint_after("apply apple", 6_999) is none
  expect hint_after("apply apple", 7_000) == "a?ple"
}

test "the hint for an anagram is its first two letters" {
  expect hint_after("demon lemon", 7_000) == "me???"
}

test "the hint passes over a word that has been played" {
  // BEACH comes before BENCH and BUNCH in the word list.
  expect hint_after("bunch bench", 10_000) == "be?ch"
  expect hint_after("beach bench", 10_000) == "b?nch"
}

test "the hint goes when the time is up" {
  expect hint_after("beach bench", 19_999) == "b?nch"
  expect hint_after("beach bench", 20_000) is none
}
