// Where the ball and the players are at any instant of a rally. A live point and a replay differ
// only in how they turn the time into an Instant.
import math { pi }
import ../rules/rally { Rally, Shot, Side }
import ./space { Spot, blend, ease, lane_center }

// How far along its flight the ball bounces.
pub const bounce = 0.8

// How much of the run a player manages, for a ball that they're going to miss.
pub const short_reach = 0.7

const overshoot = 0.27
const racket_height = 0.45
const serve_height = 1.25
const tweener_height = 0.14

// A player stands to one side of the ball, to have room to swing.
const elbow_room = 0.17

pub data Instant {
  // The shot that's in the air.
  index: Int,
  // This is 0 at the hitter and 1 at the receiver.
  progress: F64,
  since_hit: F64,
  since_miss: F64 = 0.0,
  // How much of their run the receiver will manage, from 0 to 1.
  reach: F64 = 1.0,
  // How far the receiver has committed to a tweener, from 0 to 1. The rally can't say, since in
  // live play it gains the next shot all at once.
  tweener_intent: F64,
  // This goes from 0 to 1 while an answer cuts the flight short, and with it the follow-through.
  hurry: F64 = 0.0,
}

// Each part of a pose is 0 for someone who's standing ready.
pub data Figure {
  x: F64 = -elbow_room,
  // These two go from -1 to 1. A swing is 1 with the arm out, and -1 with it across the body.
  stride: F64 = 0.0,
  swing: F64 = 0.0,
  // These go from 0 to 1.
  tweener: F64 = 0.0,
  arms_up: F64 = 0.0,
}

pub data Scene {
  human: Figure = Figure {},
  computer: Figure = Figure {},
  // The ball, followed by the places where it has just been.
  trail: List<Spot>,
  shots_struck: Int = 0,
  shot: Shot? = none,
  previous_word: Text = "",
  receiver: Side,
  since_hit: F64 = 0.0,
  since_miss: F64 = 0.0,
}

// The server tosses the ball as `share` goes from 0 to 1.
pub fn toss(server: Side, share: F64) -> Scene {
  height = blend(racket_height, serve_height, share) + 2.4 * share * (1.0 - share)
  ball = Spot { x: elbow_room, depth: baseline(server), height }
  (human, computer) = by_side(server, Figure { arms_up: ease(share, 0.0, 0.6) }, Figure {})
  Scene { human, computer, trail: [ball], receiver: server.other() }
}

pub fn at(rally: Rally, instant: Instant) -> Scene {
  index = instant.index
  (human, computer) = by_side(rally.hitter(index), hitter(rally, instant), receiver(rally, instant))

  // A missed ball goes on past its receiver, and comes to rest by the wall.
  progress = instant.progress + overshoot * (1.0 - (-instant.since_miss / 260.0).exp())

  // The trail shrinks as the ball slows down.
  spacing = blend(0.014, 0.002, ease(instant.since_hit, 500.0, 1800.0))
  trail = List.filled_by(14, i => ball_spot(rally, instant, max(progress - spacing * F64(i), 0.0)))
  Scene {
    human,
    computer,
    trail,
    shots_struck: index + 1,
    shot: rally.shots[index],
    previous_word: rally.shots.get(index - 1)?.word else "",
    receiver: rally.hitter(index + 1),
    since_hit: instant.since_hit,
    since_miss: instant.since_miss,
  }
}

// Returns the human's figure and then the computer's.
fn by_side(side: Side, own: Figure, other: Figure) -> (Figure, Figure) {
  if side == :human { (own, other) } else { (other, own) }
}

pub fn baseline(side: Side) -> F64 {
  if side == :human { 0.0 } else { 1.0 }
}

pub fn is_tweener(rally: Rally, index: Int) -> Bool { rally.shots.get(index)?.stroke == :tweener }

fn contact_height(rally: Rally, index: Int) -> F64 {
  if index == 0 { return serve_height }
  if is_tweener(rally, index) { tweener_height } else { racket_height }
}

fn ball_spot(rally: Rally, instant: Instant, progress: F64) -> Spot {
  index = instant.index
  side = rally.hitter(index)
  from = lane_center(rally.hit_from(index))
  to = lane_center(rally.shots[index].lane)
  end_height = blend(racket_height, tweener_height, instant.tweener_intent)
  Spot {
    // The ball swerves early, so that it crosses the net over the letter that changed.
    x: blend(from, to, ease(progress, -0.5, 0.5) * 2.0 - 1.0) + elbow_room,
    depth: blend(baseline(side), baseline(side.other()), progress),
    height: ball_height(contact_height(rally, index), end_height, progress),
  }
}

fn ball_height(start: F64, end: F64, progress: F64) -> F64 {
  if progress > 1.0 { return end * (1.0 - ease(progress, 1.0, 1.0 + overshoot)) }
  if progress > bounce {
    return end * ((progress - bounce) / (1.0 - bounce) * pi / 2.0).sin()
  }

  share = progress / bounce
  blend(start, 0.0, share) + 4.2 * share * (1.0 - share)
}

fn hitter(rally: Rally, instant: Instant) -> Figure {
  unhurried = 1.0 - instant.hurry
  unsettled = (1.0 - ease(instant.since_hit, 300.0, 800.0)) * unhurried
  tweener = if is_tweener(rally, instant.index) {
    (1.0 - ease(instant.since_hit, 600.0, 900.0)) * unhurried
  } else {
    0.0
  }

  serving = if instant.index == 0 { 1.0 - ease(instant.since_hit, 0.0, 200.0) } else { 0.0 }
  celebrating = ease(instant.since_miss, 200.0, 600.0)
  Figure {
    x: lane_center(rally.hit_from(instant.index)) + blend(-elbow_room, elbow_room, tweener),
    swing: blend(1.0, -1.0, ease(instant.since_hit, 0.0, 200.0)) * unsettled,
    tweener,
    arms_up: max(serving, celebrating),
  }
}

fn receiver(rally: Rally, instant: Instant) -> Figure {
  index = instant.index
  from = lane_center(rally.hit_from(index - 1))
  to = lane_center(rally.shots[index].lane)
  covered = instant.progress.powi(3)
  readiness = ease(instant.progress, bounce, 1.0) - ease(instant.since_miss, 100.0, 900.0)
  tweener = readiness * instant.tweener_intent
  Figure {
    x: blend(from, to, covered * instant.reach) + blend(-elbow_room, elbow_room, tweener),
    stride: (covered * 2.0 * pi * F64(rally.run_for(index))).sin(),
    swing: readiness,
    tweener,
  }
}
