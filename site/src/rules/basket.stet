// The balls that the person has missed, which wait their turn to be practiced.
import ./dictionary { Level }
import ./rally { Rally }
import ./rulebook
import ./word { Word }

pub const capacity = 50
pub const stars_to_learn = 2

// A ball with any more has been learned.
pub type Stars = Int where 0 <= it < stars_to_learn

// The last shot of a rally, which the person failed to return.
pub type Ball { pub readonly rally: Rally, pub readonly opponent: Level, pub readonly stars: Stars }
  claim can_be_returned(@rally)

// Gives none unless it's the person's turn, and they have a legal return.
pub fn Ball.of(take rally: Rally, opponent: Level, stars: Stars = 0) -> Ball? {
  claim (result is not none) == can_be_returned(old rally)
  claim if result is some(ball) {
    identical(ball.rally, old rally) and ball.opponent == opponent and ball.stars == stars
  }

  if rally.receiver() != :human or rally.legal_returns().is_empty() { return none }
  Ball { rally, opponent, stars }
}

pub fn Ball.word(self) -> read Word { @rally.ball().word }

// How a ball went in practice. A return is `hinted` if the hint was showing.
pub type Outcome = unaided | hinted | missed

// What an outcome did to the basket: the stars that it left its ball with, or nothing, since
// another tab had removed or replaced the ball while it was being fed.
pub type Award = stars(Int) | ball_gone

// The front of the basket is the start of the list.
pub type Basket { pub readonly balls: List<Ball> }
  claim @balls.size <= 50
  // No word is in it twice.
  claim every later in 0..@balls.size {
    every earlier in 0..later { @balls[earlier].word() != @balls[later].word() }
  }

pub fn Basket.new() -> Basket { Basket { balls: [] } }

pub fn Basket.add(edit self, ball: Ball) {
  spec before = old @balls
  spec replaces = any other in before { other.word() == ball.word() }
  claim every at in 0..before.size {
    if before[at].word() == ball.word() { @balls == before[..at] + before[at + 1..] + [ball] }
  }

  claim if not replaces { @balls == before[Int(before.size == 50)..] + [ball] }

  // A ball is lost only by being replaced, or pushed out of the front of a full basket.
  claim every at in 0..before.size {
    @balls.has(before[at])
      or before[at].word() == ball.word()
      or (at == 0 and before.size == 50 and not replaces)
  }

  if @balls.find_where(other => other.word() == ball.word()) is some(older) {
    _ = @balls.remove(older)
  } else if @balls.size == capacity {
    _ = @balls.remove(0)
  }

  @balls.push(ball)
}

// Records how the ball with this rally went.
pub fn Basket.record(edit self, rally: Rally, outcome: Outcome) -> Award {
  spec before = old @balls
  claim (result is :ball_gone) == every ball in before { ball.rally != rally }
  claim if result is :ball_gone { identical(self, old self) }
  claim every at in 0..before.size {
    if before[at].rally == rally {
      result is :stars(given)
        and given == stars_after(before[at].stars, outcome)
        and if given == 2 {
          @balls == before[..at] + before[at + 1..]
        } else {
          @balls.size == before.size
            and @balls[..before.size - 1] == before[..at] + before[at + 1..]
            and @balls[before.size - 1].rally == rally
            and @balls[before.size - 1].opponent == before[at].opponent
            and given == @balls[before.size - 1].stars
        }
    }
  }

  // A ball is lost only by a second return of it that had no help.
  claim every ball in before {
    is_learned = ball.rally == rally and ball.stars == 1 and outcome == :unaided
    is_learned or any kept in @balls { kept.rally == ball.rally }
  }

  index = @balls.find_where(ball => ball.rally == rally) else return :ball_gone
  practiced = @balls.remove(index)
  stars = match outcome {
    :unaided => practiced.stars + 1
    :hinted => practiced.stars
    :missed => 0
  }

  if stars < stars_to_learn { @balls.push(Ball { ..practiced, stars }) }
  :stars(stars)
}

// The rest of this file is only for the claims.

spec fn can_be_returned(rally: Rally) -> Bool {
  rally.receiver() == :human and rulebook.legal_returns(rally.shots).size > 0
}

spec fn stars_after(stars: Stars, outcome: Outcome) -> Int {
  if outcome == :missed { 0 } else { stars + Int(outcome == :unaided) }
}
