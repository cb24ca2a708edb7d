import random
import ./basket { Ball }
import ./samples { ball_of, basket_of, rally_of }

fn struck(words: Str) -> Point {
  var rng = random.new(1)
  var played = Point(rally_of(words), :rookie, :standard, edit rng)
  played.advance(point.toss_time)
  played
}

test "the call gives the word and the run" {
  expect describe_play(struck("stare share"))
    == Call("Change one letter of SHARE", "You have 1 lane to run.")
  expect describe_play(struck("stare share shark"))
    == Call("You hit SHARK", "Pip has 2 lanes to run.")
}

test "a stranded person is told which kinds of return there are" {
  expect describe_play(struck("shark share stare spare")).detail
    == "You have 3 lanes to run. Change one letter, or find an anagram."
  expect describe_play(struck("twins twine twice trice")).detail
    == "You have 3 lanes to run. There's no anagram, so change one letter."
  expect describe_play(struck("demon lemon"))
    == Call("Stranded by LEMON!", "No single letter will do. Find an anagram.")
}

test "a miss is explained by the words that would have saved it" {
  expect explain_miss(struck("would world")) == "A clean winner: WORLD had no return left."
  expect explain_miss(struck("demon lemon")) == "Out of time. You could have played MELON."
  expect explain_miss(struck("basic")) == "Pip doesn't know BASIL, BASIN or BASIS."
  expect explain_miss(struck("built")) == "Pip didn't think of BUILD or QUILT in time."
}

// A match in which the computer has just hit its first serve.
fn first_serve_from(balls: [Ball]) -> Contest {
  var contest = Contest(:legend, :standard, 1)
  while contest.point()?.rally.server != :computer {
    if contest.phase is :choosing_serve(offers) { _ = contest.serve(copy offers[0].ball().word) }
    contest.advance(30_000)
    contest.start_next_point(basket_of(balls))
  }

  contest.advance(point.toss_time)
  contest
}

test "a drawn serve isn't said to be from the basket, even if its word is there" {
  without = first_serve_from([])
  drawn = without.point()?.rally.ball().word else panic("nothing was served")
  expect describe(without).preface is none
  expect describe(first_serve_from([ball_of(drawn)])) == describe(without)
  expect describe(first_serve_from([ball_of(drawn, stars: 1)]))
    == Call { ..describe(without), preface: "From your basket." }
}

test "a serve from the basket is said to be so, even if it strands the person" {
  expect describe(first_serve_from([ball_of("merit", stars: 1)])) == Call {
    headline: "Stranded by MERIT!",
    detail: "No single letter will do. Find an anagram.",
    preface: "From your basket.",
  }
}
