import random
import ../rules/helpers { rally_of }
import ../rules/point { swing_time, toss_time }

test "the ball waits on the person's side, and goes to their racket when they answer" {
  var rng = random.new(1)
  var played = Point(rally_of("stare start"), :rookie, :standard, edit rng)
  played.advance(toss_time + 3_000, edit rng)
  waiting = scene_of(:playing(played))
  expect 0.05 < waiting.trail[0].depth < 0.2

  played.answer("smart", edit rng)
  expect scene_of(:playing(played)).trail[0] == waiting.trail[0]
  played.advance(swing_time, edit rng)
  hit = scene_of(:playing(played))
  expect hit.trail[0].depth == 0.0 and hit.shot?.word == "smart" and 1.5 < hit.human.x < 2.5
}
