import ./samples { ball_of, basket_of, rally_of, served_balls }

const bride = "prime prize pride bride"

test "a ball has to be the person's to return, and have a return" {
  expect Ball.of(rally_of("leaks leaps"), :rookie)?.word() == "leaps"
  expect Ball.of(rally_of("leaks leaps", server: :computer), :rookie) is none
  expect Ball.of(rally_of("mouth month"), :rookie) is none
}

test "missing a word again replaces its older ball, stars and all" {
  var basket = basket_of([ball_of("leaks leaps", stars: 1), ball_of(bride)])
  basket.add(ball_of("leads leaps", opponent: :pro))
  expect basket.balls == [ball_of(bride), ball_of("leads leaps", opponent: :pro)]
}

test "a full basket loses its front ball to a new word, and only the older ball to an old one" {
  balls = served_balls(51)
  var basket = basket_of(balls[..50])
  expect basket.balls == balls[..50]
  basket.add(balls[20])
  expect basket.balls == balls[..20] + balls[21..50] + balls[20..21]
  basket.add(balls[50])
  expect basket.balls == balls[1..20] + balls[21..50] + balls[20..21] + balls[50..]
}

test "a ball that isn't learned goes to the back, with the stars that its result leaves it" {
  (before, outcome, after) = each(
    (Stars(0), Outcome.unaided, Stars(1)),
    (Stars(0), Outcome.hinted, Stars(0)),
    (Stars(0), Outcome.missed, Stars(0)),
    (Stars(1), Outcome.hinted, Stars(1)),
    (Stars(1), Outcome.missed, Stars(0)),
  )

  var basket = basket_of([ball_of("leaks leaps", stars: before), ball_of(bride)])
  expect basket.record(rally_of("leaks leaps"), outcome) == :stars(after)
  expect basket.balls == [ball_of(bride), ball_of("leaks leaps", stars: after)]
}

test "a second star learns a ball" {
  var basket = basket_of([ball_of("leaks leaps", stars: 1), ball_of(bride)])
  expect basket.record(rally_of("leaks leaps"), :unaided) == :stars(2)
  expect basket.balls == [ball_of(bride)]
}

test "the result of a ball that has been removed or replaced changes nothing" {
  balls = [ball_of("leads leaps", stars: 1), ball_of("mouth")]
  var basket = basket_of(balls)
  expect basket.record(rally_of(each("leaks leaps", bride)), each(Outcome.all)) == :ball_gone
  expect basket.balls == balls
}
