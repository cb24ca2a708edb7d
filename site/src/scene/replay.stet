// A finished rally, played back without the pauses for thought.
import ../rules/point { toss_time }
import ../rules/rally { Rally }
import ./scene { Instant, Scene }

const shot_time = 1_100
const slow_motion_time = 2_000
const closing_time = 2_200

// The last shot, and any between the legs, are shown in slow motion.
fn flight_time(rally: Rally, index: Int) -> Int {
  is_last = index == rally.shots.size - 1
  if is_last or rally.shots[index].stroke == :tweener { slow_motion_time } else { shot_time }
}

pub fn duration(rally: Rally) -> Int {
  var total = toss_time + closing_time
  for index in 0..rally.shots.size { total += flight_time(rally, index) }
  total
}

pub fn scene_at(rally: Rally, time: Int) -> Scene {
  if time < toss_time { return scene.toss(rally.server, F64(time) / toss_time) }
  last = rally.shots.size - 1
  var index = 0, since_hit = time - toss_time
  while index < last and since_hit >= flight_time(rally, index) {
    since_hit -= flight_time(rally, index)
    index += 1
  }

  flight = flight_time(rally, index)
  progress = min(F64(since_hit) / F64(flight), 1.0)
  since_miss = F64(max(since_hit - flight, 0))
  reach = if index == last { scene.short_reach } else { 1.0 }
  tweener_intent = if scene.is_tweener(rally, index + 1) { 1.0 } else { 0.0 }
  instant = Instant {
    index,
    progress,
    since_hit: F64(since_hit),
    since_miss,
    reach,
    tweener_intent,
  }

  scene.at(rally, instant)
}
