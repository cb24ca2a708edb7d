import ./point { feed_time }
import ./rally { Refusal }
import ./samples { ball_of, basket_of, served_balls }

// A round of one ball, which has just been hit.
fn feed(words: Str, pace: Pace = :standard, wants_hints: Bool = true) -> Round {
  var round = Round.of(basket_of([ball_of(words)]), pace, wants_hints) else panic("no round")
  round.advance(feed_time)
  round
}

test "an empty basket has no round" { expect Round.of(Basket(), :standard, true) is none }

test "a ball comes down its match's lane, with the time for its match's run" {
  expect feed("leaks leaps").point.rally.ball().lane == 3
  expect feed("leaks leaps").point.flight.time_left() == 17_000
  expect feed("leaks leaps", pace: :relaxed).point.flight.time_left() == 34_000
  expect feed("prime prize pride bride").point.flight.time_left() == 11_000
  expect feed("mouth").point.flight.time_left() == 20_000
}

test "the words that its rally used up are refused, and so is an anagram unless it stranded" {
  var round = feed("leaks leaps")
  expect round.answer("leaks") fails Refusal.already_played
  expect round.answer("peals") fails Refusal.not_stranded
  expect round.outcome() is none and round.reply() is none

  round = feed("leads leaps")
  expect round.answer("leads") fails Refusal.already_played
  round.answer("leaks")
  expect round.reply() == "leaks"

  round = feed("prime prize pride bride")
  expect round.answer("pride") fails Refusal.already_played
  round.answer("rebid")
  expect round.point.rally.ball().stroke == :tweener
}

test "a return is hinted from half of the time, if hints are on, and is missed at the end of it" {
  (time, wants_hints, outcome) = each(
    (8_000, true, Outcome.unaided),
    (8_499, true, Outcome.unaided),
    (8_500, true, Outcome.hinted),
    (9_000, true, Outcome.hinted),
    (16_000, false, Outcome.unaided),
    (16_999, false, Outcome.unaided),
    (17_000, false, Outcome.missed),
  )

  var round = feed("leaks leaps", wants_hints: wants_hints)
  round.advance(time)
  round.answer("leads")
  expect round.outcomes == [outcome]

  // Nothing that comes afterward changes that.
  round.answer("loads")
  round.advance(60_000)
  round.answer("leans")
  expect round.outcomes == [outcome]
}

test "a round feeds the front ten balls once each, in order" {
  balls = served_balls(each(1, 10, 12))
  var round = Round.of(basket_of(balls), :quick, true) else panic("no round")
  for ball in balls[..min(balls.size, 10)] {
    round.feed_next()
    round.feed_next()
    expect round.point.rally == ball.rally and round.point.flight.time_limit == 12_000
    round.advance(feed_time + 12_000)
  }

  round.feed_next()
  expect round.point.is_over() and round.outcomes.size == min(balls.size, 10)
}
