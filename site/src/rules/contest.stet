// A whole match, from its first serve to its last point.
import random { Rng }
import ./basket { Ball, Basket }
import ./dictionary { Level }
import ./highlight
import ./point { Point }
import ./rally { Rally, Side }
import ./rulebook
import ./score { Board, Score }
import ./serves
import ./timing { Pace }
import ./word { Word }

const serves_offered = 3

pub type Phase = choosing_serve(List<Rally>) | playing(Point) | point_over(Point)

pub type Contest {
  rng: Rng,
  pub readonly level: Level,
  pub readonly pace: Pace,
  pub readonly phase: Phase,
  pub readonly score: Score = Score(),
  pub readonly finished_rallies: List<Rally> = [],
  // Whether the latest point's serve came from the basket. A drawn word may be in it by chance.
  is_from_basket: Bool = false,
}
  claim if @phase is :choosing_serve(offers) {
    @score.server() == :human and offers.size == 3 and serves.are_everyday_serves(offers, :human)
  }
  claim if @phase is :playing(point) {
    point.level == @level
      and point.pace == @pace
      and point.rally.server == @score.server()
      and keeps_to_level(point.rally, @level)
  }
  claim every rally in @finished_rallies { keeps_to_level(rally, @level) }
  // The computer tries for every ball.
  claim if @phase is :playing(point) | :point_over(point) { point.is_contested() }
  // The computer winds up only to serve.
  claim if @phase is :playing(point) and point.rally.last_hitter() == :computer {
    point.flight.is_struck() or point.rally.shots.size == 1
  }
  // Only the computer serves from the basket, and never a word that the match has seen served.
  claim if @phase is :choosing_serve(_) { not @is_from_basket }
  claim if @is_from_basket and @phase is :playing(point) {
    point.rally.server == :computer
      and not serves.was_served(point.rally.shots[0].word, @finished_rallies)
  }
  // Someone who takes a serve that they were offered can always return the computer's first shot.
  claim if @phase is :choosing_serve(offers) {
    every offer in offers { leaves_a_turn(offer) }
  }
  claim if @phase is :playing(point) { leaves_a_turn(point.rally) }
  claim every rally in @finished_rallies { leaves_a_turn(rally) }
  // Each finished rally is scored once, and nothing else is.
  claim @score.board() == board_after(@finished_rallies)
  claim match @phase {
    :choosing_serve(_) => @score.winner() is none
    :playing(point) => @score.winner() is none and not point.is_over()
    :point_over(point) => point.is_over() and @finished_rallies.last() == point.rally
  }

pub fn Contest.new(level: Level, pace: Pace, seed: Int) -> Contest {
  claim result.level == level and result.pace == pace and result.phase is :choosing_serve(_)
  claim result.finished_rallies.is_empty()

  var rng = random.new(seed)
  phase = Phase.choosing_serve(serves.draw(:human, serves_offered, edit rng))
  Contest { rng, level, pace, phase }
}

// Returns false unless the word is one of the serves on offer.
pub fn Contest.serve(edit self, chosen: Word) -> Bool {
  claim @has_settings_of(old self) and @finished_rallies == old @finished_rallies
  claim result
    == (old @phase is :choosing_serve(offered)
      and any offer in offered { offer.shots[0].word == chosen })
  claim if result {
    @phase is :playing(point)
      and is_just_served(point, :human)
      and point.rally.shots[0].word == chosen
  } else {
    identical(self, old self)
  }

  :choosing_serve(offers) = @phase else return false
  serve = offers.first_where(offer => offer.ball().word == chosen) else return false
  @phase = :playing(Point(copy serve, @level, @pace, edit @rng))
  true
}

pub fn Contest.answer(edit self, reply: Word) {
  claim @has_settings_of(old self) and @finished_rallies == old @finished_rallies
  claim @is_from_basket == old @is_from_basket
  claim fails
    == (old @phase is :playing(asked) and asked.awaits_human() and not asked.rally.is_legal(reply))
  claim if old @phase is :playing(earlier) {
    @phase is :playing(later) and later.follows_answer(earlier, reply)
  } else {
    identical(self, old self)
  }

  if edit @phase is :playing(point) { point.answer(reply, edit @rng) }
}

pub fn Contest.advance(edit self, time: Size) {
  claim @has_settings_of(old self) and @is_from_basket == old @is_from_basket
  claim if old @phase is :playing(_) and @phase is :point_over(ended) {
    @finished_rallies == old @finished_rallies + [ended.rally]
  } else {
    @finished_rallies == old @finished_rallies
  }

  // Once the match is won, only the last ball rolls on.
  claim if (old @score).winner() is not none { @score == old @score and @phase is :point_over(_) }
  claim if old @phase is :playing(earlier) | :point_over(earlier) {
    @phase is :playing(later) | :point_over(later) and later.follows_wait(earlier, time)
  } else {
    identical(self, old self)
  }

  if edit @phase is :playing(point) | :point_over(point) { point.advance(time) }
  if @phase is :playing(point) and point.is_over() {
    @score.award_point(point.rally.last_hitter())
    @finished_rallies.push(point.rally)
    @phase = :point_over(point)
  }
}

// This does nothing during a point, or once the match is won.
pub fn Contest.start_next_point(edit self, kept: Basket) {
  claim @has_settings_of(old self) and @finished_rallies == old @finished_rallies
  claim if old @phase is :point_over(_) and (old @score).winner() is none {
    @phase is :choosing_serve(_) or (@phase is :playing(point) and @begins_by_rule(point, kept))
  } else {
    identical(self, old self)
  }

  if @phase is not :point_over(_) or @score.winner() is not none { return }
  if @score.server() == :human {
    @is_from_basket = false
    @phase = :choosing_serve(serves.draw(:human, serves_offered, edit @rng))
    return
  }

  picked = serves.pick_from_basket(kept, @level, @finished_rallies)
  @is_from_basket = picked is not none
  serve = picked else serves.draw(:computer, 1, edit @rng)[0]
  @phase = :playing(Point(serve, @level, @pace, edit @rng))
}

// The point that's being played, or that has just ended.
pub fn Contest.point(self) -> read Point? {
  if @phase is :playing(point) | :point_over(point) { point } else { none }
}

// This is true from the first serve until the match is won.
pub fn Contest.is_under_way(self) -> Bool {
  has_begun = @phase is not :choosing_serve(_) or not @finished_rallies.is_empty()
  has_begun and @score.winner() is none
}

// The words of the point that count so far. The person's word counts once it's accepted, and the
// computer's once it's hit.
pub fn Contest.rally_so_far(self) -> read Rally? {
  claim if @phase is :playing(played) | :point_over(played) {
    if played.rally.last_hitter() == :human or played.flight.age >= played.flight.windup {
      result == played.rally
    } else {
      result is none and played.rally.shots.size == 1
    }
  } else {
    result is none
  }

  point = try @point()
  if point.rally.server == :computer and point.shots_struck() == 0 { none } else { point.rally }
}

// The ball for the basket, if the point has ended with the person's time running out.
pub fn Contest.missed_ball(self) -> Ball? {
  claim if @phase is :point_over(ended)
      and ended.rally.receiver() == :human
      and rulebook.legal_returns(ended.rally.shots).size > 0 {
    result is some(ball)
      and ball.rally == ended.rally
      and ball.opponent == @level
      and ball.stars == 0
  } else {
    result is none
  }

  :point_over(point) = @phase else return none
  Ball.of(point.rally, @level)
}

// Whether it's the person's turn to type a word.
pub fn Contest.awaits_human(self) -> Bool {
  claim result
    == (@phase is :choosing_serve(_) or (@phase is :playing(played) and played.awaits_human()))

  match @phase {
    :choosing_serve(_) => true
    :playing(point) => point.awaits_human()
    :point_over(_) => false
  }
}

// Whether the person's clock is running on a serve that came from their basket.
pub fn Contest.awaits_basket_return(self) -> Bool {
  claim result
    == (@is_from_basket
      and @phase is :playing(played)
      and played.rally.shots.size == 1
      and played.is_in_time())

  @is_from_basket and @awaits_human() and @point()?.rally.shots.size == 1
}

pub fn Contest.best_rally(self) -> Rally? {
  claim highlight.is_best_of(result, @finished_rallies)

  // A match that's won always has a rally to replay.
  claim if @score.winner() is not none { result is not none }

  highlight.best_of(@finished_rallies)
}

// The rest of this file is only for the claims.

// With no star in it, a basket might as well be empty. It doesn't even change the match's luck.
pub proof fn unstarred_basket_changes_nothing(contest: Contest, kept: Basket) {
  require every ball in kept.balls { ball.stars == 0 }
  claim if with_next_point(contest, kept) returns beside
      and with_next_point(contest, Basket()) returns without {
    identical(beside, without)
  }
}

fn with_next_point(take contest: Contest, kept: Basket) -> Contest {
  contest.start_next_point(kept)
  contest
}

spec fn board_after(rallies: [Rally]) -> Board {
  last = rallies.last() else return Board {}
  board_after(rallies[..rallies.size - 1]).after(last.last_hitter())
}

spec fn keeps_to_level(rally: Rally, level: Level) -> Bool {
  every i in 0..rally.shots.size {
    if rally.hitter(i) == :computer { level.knows(rally.shots[i].word) }
  }
}

spec fn leaves_a_turn(rally: Rally) -> Bool {
  if rally.server == :computer { return true }
  if rally.shots.size == 1 { return rulebook.is_safe_serve(rally.shots) }
  rulebook.legal_returns(rally.shots[..2]).size > 0
}

spec fn Contest.has_settings_of(self, other: Contest) -> Bool {
  @level == other.level and @pace == other.pace
}

spec fn is_just_served(point: Point, server: Side) -> Bool {
  serves.is_everyday_serve(point.rally, server) and point.flight.age == 0
}

// The computer serves the first word in the basket that's due, and draws one only if none is.
spec fn Contest.begins_by_rule(self, point: Point, kept: Basket) -> Bool {
  if serves.has_none_due(kept.balls, @level, @finished_rallies) {
    return not @is_from_basket and is_just_served(point, :computer)
  }

  @is_from_basket
    and point.rally.shots.size == 1
    and point.flight.age == 0
    and serves.is_first_due(point.rally.shots[0].word, kept.balls, @level, @finished_rallies)
}
