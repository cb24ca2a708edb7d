// A round of practice, in which balls from the basket are fed one after another.
import ./basket { Ball, Basket, Outcome }
import ./coach
import ./point { Point }
import ./rulebook
import ./timing { Pace }
import ./word { Word }

pub const most_balls = 10

pub type Round {
  pub readonly balls: List<Ball>,
  pub readonly wants_hints: Bool,
  // The ball that's being fed, or that has just had its outcome.
  pub readonly index: Int = 0,
  pub readonly point: Point,
  pub readonly outcomes: List<Outcome> = [],
}
  claim 0 <= @index < @balls.size <= 10
  claim @point.level == @balls[@index].opponent
  // The computer lets the person's return go by.
  claim @point.flight.computer_reply is none
  // Each ball gets one outcome. Until then it's its match's rally, with time left to return it.
  claim if @outcomes.size == @index {
    @point.rally == @balls[@index].rally and not @point.flight.has_arrived()
  } else {
    @outcomes.size == @index + 1 and ended_with(@outcomes[@index], @point, @balls[@index])
  }

// Gives none if there's nothing to practice.
pub fn Round.of(source: Basket, pace: Pace, wants_hints: Bool) -> Round? {
  claim (result is none) == source.balls.is_empty()
  claim if result is some(round) {
    round.balls == source.balls[..min(source.balls.size, 10)]
      and round.wants_hints == wants_hints
      and round.is_about_to_feed(0, pace)
  }

  first = try source.balls.first()
  balls = source.balls[..min(source.balls.size, most_balls)]
  point = Point.feed(first.rally, first.opponent, pace)
  Round { balls, wants_hints, point }
}

pub fn Round.ball(self) -> read Ball { @balls[@index] }

// This is none while the ball can still be returned.
pub fn Round.outcome(self) -> Outcome? { @outcomes.get(@index) }

// The person's return of the ball, if they've made one.
pub fn Round.reply(self) -> Word? { @point.rally.shots.get(@ball().rally.shots.size)?.word }

pub fn Round.is_on_last_ball(self) -> Bool { @index == @balls.size - 1 }

// Plays the person's word, or fails with the reason that it's refused.
pub fn Round.answer(edit self, reply: Word) {
  spec is_in_time = (old @point).is_in_time()
  spec is_legal = (old self).ball().rally.is_legal(reply)
  spec flight = (old @point).flight
  spec is_hinted = old @wants_hints and 2 * (flight.age - flight.windup) >= flight.time_limit
  claim @is_same_round(old self) and @index == old @index
  claim @point.follows_answer(old @point, reply)

  // Practice accepts exactly the words that the ball's match would have.
  claim fails == (is_in_time and not is_legal)
  claim if is_in_time and is_legal {
    @outcomes == old @outcomes + [if is_hinted { Outcome.hinted } else { Outcome.unaided }]
      and @reply() == reply
  } else {
    @outcomes == old @outcomes
  }

  if not @point.awaits_human() { return }
  shows_hint = @wants_hints and coach.hint(@point) is not none
  @point.hit(reply)
  @outcomes.push(if shows_hint { :hinted } else { :unaided })
}

pub fn Round.advance(edit self, time: Size) {
  claim @is_same_round(old self) and @index == old @index
  claim @point.follows_wait(old @point, time)
  claim if (old self).outcome() is none and @point.flight.has_arrived() {
    @outcomes == old @outcomes + [Outcome.missed]
  } else {
    @outcomes == old @outcomes
  }

  // The computer doesn't reply.
  claim @point.rally == (old @point).rally

  is_undecided = @outcome() is none
  @point.advance(time)
  if is_undecided and @point.is_over() { @outcomes.push(:missed) }
}

// This does nothing while a ball is in the air, or after the last one.
pub fn Round.feed_next(edit self) {
  claim @is_same_round(old self) and @outcomes == old @outcomes
  claim if (old @point).flight.has_arrived() and old @index + 1 < @balls.size {
    @is_about_to_feed(old @index + 1, (old @point).pace)
  } else {
    identical(self, old self)
  }

  if not @point.is_over() or @is_on_last_ball() { return }
  @index += 1
  @point = Point.feed(@balls[@index].rally, @balls[@index].opponent, @point.pace)
}

// The rest of this file is only for the claims.

spec fn ended_with(outcome: Outcome, point: Point, ball: Ball) -> Bool {
  if outcome == :missed {
    return point.rally == ball.rally and point.flight.has_arrived()
  }

  point.rally.receiver() == :computer
    and point.rally.shots
      == ball.rally.shots + [rulebook.shot_for(ball.rally.shots, point.rally.ball().word)]
}

spec fn Round.is_about_to_feed(self, index: Int, pace: Pace) -> Bool {
  @index == index and @outcomes.size == index and @point.pace == pace and @point.flight.age == 0
}

spec fn Round.is_same_round(self, other: Round) -> Bool {
  @balls == other.balls and @wants_hints == other.wants_hints and @point.pace == other.point.pace
}
