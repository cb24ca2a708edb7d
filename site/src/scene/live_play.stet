// A point that's being played. Time slows down for the person: the ball rushes over the net,
// bounces, and then creeps toward them for as long as their clock runs.
import ../rules/point { Flight, Point }
import ../rules/word { is_anagram }
import ./scene { Instant, Scene, bounce, short_reach }
import ./space { blend, ease }

// The time constant of the ball's rush over the net.
const rush_time = 330.0

// There's no point yet while the person is choosing a serve.
pub fn scene_of(played: Point?) -> Scene {
  point = played else return scene.toss(:human, 0.0)
  if point.flight.is_struck() { in_flight(point) } else { in_windup(point) }
}

fn in_flight(point: Point) -> Scene {
  flight = point.flight
  is_slowed = point.rally.receiver() == :human and not flight.returns.is_empty()

  // The computer has chosen its word by now, so it lines up a tweener just as it does in a replay.
  plans_tweener =
    flight.computer_reply is some(reply) and is_anagram(point.rally.ball().word, reply)
  instant = Instant {
    index: point.rally.shots.size - 1,
    progress: if is_slowed { slowed_progress(flight) } else { flight.share_used() },
    since_hit: F64(flight.elapsed()),
    since_miss: F64(flight.overtime()),
    reach: if is_slowed or flight.computer_reply is not none { 1.0 } else { short_reach },
    tweener_intent: if plans_tweener { 1.0 } else { 0.0 },
  }

  scene.at(point.rally, instant)
}

// A word has been chosen but not yet hit, so the ball is being tossed or is hurrying to the racket.
fn in_windup(point: Point) -> Scene {
  share = F64(point.flight.age) / F64(point.flight.windup)
  if point.rally.shots.size == 1 { return scene.toss(point.rally.server, share) }

  // A ball that's fed for practice answers no flight, so the shot before it is shown from its hit.
  answered = point.answered_flight
  hurry = ease(share, 0.0, 1.0)
  instant = Instant {
    index: point.rally.shots.size - 2,
    progress: blend(answered.map(slowed_progress) else 0.0, 1.0, share),
    since_hit: F64((answered?.elapsed() else 0) + point.flight.age),
    tweener_intent: if point.rally.ball().stroke == :tweener { hurry } else { 0.0 },
    hurry,
  }

  scene.at(point.rally, instant)
}

fn slowed_progress(flight: Flight) -> F64 {
  rush = 1.0 - (-F64(flight.elapsed()) / rush_time).exp()
  blend((bounce + 0.06) * rush, 1.0, flight.share_used())
}
