// A whole match, from its first serve to its last point.
import random { Rng }
import ./dictionary { Level }
import ./highlight
import ./point { Point }
import ./rally { Rally }
import ./score { Score }
import ./serves
import ./timing { Pace }
import ./word { Word }

const serves_offered = 3

pub type Phase = choosing_serve(List<Rally>) | playing(Point) | point_over(Point)

pub type Contest {
  rng: Rng,
  pub readonly level: Level,
  pub readonly pace: Pace,
  pub readonly phase: Phase,
  pub readonly score: Score = Score(),
  pub readonly finished_rallies: List<Rally> = [],
}

pub fn Contest.new(level: Level, pace: Pace, seed: Int) -> Contest {
  var rng = random.new(seed)
  phase = Phase.choosing_serve(serves.draw(:human, serves_offered, edit rng))
  Contest { rng, level, pace, phase }
}

// Returns false unless the word is one of the serves on offer.
pub fn Contest.serve(edit self, chosen: Word) -> Bool {
  :choosing_serve(offers) = @phase else return false
  serve = offers.first_where(offer => offer.ball().word == chosen) else return false
  @phase = :playing(Point(copy serve, @level, @pace, edit @rng))
  true
}

pub fn Contest.answer(edit self, reply: Word) {
  if edit @phase is :playing(point) { point.answer(reply, edit @rng) }
}

pub fn Contest.advance(edit self, time: Size) {
  if edit @phase is :playing(point) | :point_over(point) { point.advance(time, edit @rng) }
  if @phase is :playing(point) and point.is_over() {
    @score.award_point(point.rally.last_hitter())
    @finished_rallies.push(point.rally)
    @phase = :point_over(point)
  }
}

// This does nothing during a point, or once the match is won.
pub fn Contest.start_next_point(edit self) {
  if @phase is not :point_over(_) or @score.winner() is not none { return }
  @phase = match @score.server() {
    :human => :choosing_serve(serves.draw(:human, serves_offered, edit @rng))
    :computer => {
      drawn = serves.draw(:computer, 1, edit @rng)
      :playing(Point(drawn[0], @level, @pace, edit @rng))
    }
  }
}

// The point that's being played, or that has just ended.
pub fn Contest.point(self) -> read Point? {
  if @phase is :playing(point) | :point_over(point) { point } else { none }
}

// Whether it's the person's turn to type a word.
pub fn Contest.awaits_human(self) -> Bool {
  match @phase {
    :choosing_serve(_) => true
    :playing(point) => point.awaits_human()
    :point_over(_) => false
  }
}

pub fn Contest.best_rally(self) -> Rally? { highlight.best_of(@finished_rallies) }
