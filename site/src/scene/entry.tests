import random
import ../rules/point { toss_time }
import ../rules/samples { rally_of }

test "the arrows start from the opponent's lane, and the ring shows the time that's left" {
  // The computer hit SPARE from lane 1, and the person has 11 seconds to run there from lane 4.
  var rng = random.new(1)
  var played = Point(rally_of("shark share stare spare"), :rookie, :standard, edit rng)
  played.advance(toss_time + 2_750)
  turn = turn_of(played, true)
  expect turn.opponent_lane == 1 and turn.is_stranded
  expect turn.share_left == 0.75 and turn.seconds_left == 9

  // This time it hit from lane 4 to lane 1.
  crosscourt = Point(rally_of("stare share shark spark"), :rookie, :standard, edit rng)
  expect turn_of(crosscourt, true).opponent_lane == 4
}
