import ../rules/rally { Side }
import ../rules/samples { rally_of }

test "a replay shows each word in turn" {
  rally = rally_of("shark share stare spare pears")
  var shown = List<Text>()
  for time in 0..duration(rally) by 50 {
    shot = scene_at(rally, time).shot else continue
    if shown.last() != shot.word { shown.push(shot.word) }
  }

  expect shown == ["shark", "share", "stare", "spare", "pears"]
}

test "the ball and its receiver meet in the lane of the changed letter" {
  // The computer changes the last letter, so the person has to run to the right-hand lane.
  arrival = scene_at(rally_of("shark share stare"), toss_time + 2 * shot_time - 1)
  expect arrival.trail[0].depth.is_near(0.0, 0.01)
  expect 1.5 < arrival.trail[0].x < 2.5 and 1.5 < arrival.human.x < 2.5
  expect -0.5 < arrival.computer.x < 0.5
}

test "nothing jumps from one shot to the next" {
  rally = rally_of("shark share stare spare pears bears", server: each(Side.human, Side.computer))
  for time in 0..duration(rally) by 10 {
    (before, after) = (scene_at(rally, time), scene_at(rally, time + 10))
    expect before.human.x.is_near(after.human.x, 0.2)
    expect before.computer.x.is_near(after.computer.x, 0.2)
    expect before.trail[0].x.is_near(after.trail[0].x, 0.2)
    expect before.trail[0].depth.is_near(after.trail[0].depth, 0.02)
    expect before.trail[0].height.is_near(after.trail[0].height, 0.1)
  }
}
