import random
import ../rules/helpers { rally_of }
import ../rules/point { swing_time, toss_time }

test "the ball waits on the person's side, and goes to their racket when they answer" {
  var rng = random.new(1)
  var played = Point(rally_of("stare start"), :rookie, :standard, edit rng)
  played.advance(toss_time + 3_000, edit rng)
  waiting = scene_of(:playing(played))
  expect 0.05 < waiting.trail[0].depth < 0.2

  played.answer("smart", edit rng)
  expect scene_of(:playing(played)).trail[0] == waiting.trail[0]
  played.advance(swing_time, edit rng)
  hit = scene_of(:playing(played))
  expect hit.trail[0].depth == 0.0 and hit.shot?.word == "smart" and 1.5 < hit.human.x < 2.5
}

test "a tweener starts from where the ball and the player are, and is struck 250 ms later" {
  var rng = random.new(1)
  var played = Point(rally_of("demon lemon"), :rookie, :standard, edit rng)
  expect played.flight.time_limit == 14_000
  played.advance(toss_time + each(200, 6_000, 13_900), edit rng)
  waiting = scene_of(:playing(played))
  played.answer("melon", edit rng)
  expect scene_of(:playing(played)).trail[0] == waiting.trail[0]
  expect scene_of(:playing(played)).human == waiting.human

  played.advance(249, edit rng)
  expect scene_of(:playing(played)).shot?.word == "lemon"
  played.advance(1, edit rng)
  hit = scene_of(:playing(played))
  expect hit.shot?.word == "melon" and hit.human.tweener == 1.0 and hit.trail[0].height < 0.2
}
