import ./rally { Refusal }
import ./samples { rally_of }

test "the person's clock starts when the ball is hit, and a late answer is ignored" {
  var rng = random.new(1)
  var point = Point(rally_of("stare", server: :computer), :rookie, :standard, edit rng)
  expect not point.awaits_human()
  point.advance(toss_time + 19_999)
  expect point.awaits_human()
  point.advance(1)
  point.answer("share", edit rng)
  expect point.is_over() and point.rally.shots.size == 1
}

test "each side's time comes from its own run" {
  var rng = random.new(1)
  to_human = rally_of("shark share stare spare")
  expect Point(to_human, :pro, :standard, edit rng).flight.time_limit == 11_000
  expect Point(to_human, :pro, :relaxed, edit rng).flight.time_limit == 22_000

  var point = Point(rally_of("stare", server: :computer), :pro, :relaxed, edit rng)
  point.advance(toss_time)
  point.answer("start", edit rng)
  expect point.flight.time_limit == 1_750
}

test "a refused word leaves the clock running" {
  var rng = random.new(1)
  var point = Point(rally_of("stare", server: :computer), :rookie, :standard, edit rng)
  point.advance(toss_time + 5_000)
  expect point.answer("stxre", edit rng) fails Refusal.unknown_word
  expect point.awaits_human() and point.flight.time_left() == 15_000
}

test "the computer returns the ball when it arrives, and the person can't answer for it" {
  var rng = random.new(1)
  var point = Point(rally_of("built"), :legend, :standard, edit rng)
  point.advance(toss_time + 2_499)
  point.answer("quilt", edit rng)
  expect point.rally.ball().word == "built"
  point.advance(1)
  expect point.rally.ball().word == "build" and point.awaits_human()
}

test "the computer loses the point when the returns are beyond its level" {
  var rng = random.new(1)
  var point = Point(rally_of("basic"), :rookie, :standard, edit rng)
  point.advance(toss_time + 2_500)
  expect point.is_over()
}

test "a ball with no legal return ends the point at once" {
  var rng = random.new(1)
  var point = Point(rally_of("would world"), :rookie, :relaxed, edit rng)
  point.advance(toss_time)
  expect not point.awaits_human()
  point.advance(1_000)
  expect point.is_over()
}

test "a word typed in the last millisecond is played" {
  (pace, time) = each((Pace.relaxed, 22_000), (Pace.standard, 11_000), (Pace.quick, 6_600))
  var rng = random.new(1)
  var point = Point(rally_of("shark share stare spare"), :rookie, pace, edit rng)
  point.advance(toss_time + time - 1)
  point.answer("pears", edit rng)
  expect point.rally.ball().word == "pears" and not point.is_over()
}

test "in practice the computer lets a return go by, though it knows a reply" {
  var point = Point.feed(rally_of("leaks leaps"), :legend, :standard)
  point.advance(feed_time)
  expect point.flight.time_left() == 17_000
  point.hit("leads")
  point.advance(swing_time + 2_500)
  expect point.is_over() and point.rally.ball().word == "leads"
}
