// One point as it's played: a rally, and the clock that runs on its latest shot.
import random { Rng }
import ./computer
import ./dictionary { Level }
import ./rally { Rally }
import ./timing { Pace, computer_time, human_time }
import ./word { Word }

// These are the times from choosing a word to hitting the ball. No clock runs during them.
pub const toss_time = 800
pub const swing_time = 250

// A ball that no word can return flies straight past, so that nobody searches in vain.
const unplayable_time = 900

pub type Point {
  level: Level,
  pace: Pace,
  pub readonly rally: Rally,
  pub readonly flight: Flight,
  // The flight that the person last cut short by answering.
  pub readonly answered_flight: Flight? = none,
}
  claim if @flight.computer_reply is some(reply) {
    @rally.receiver() == :computer and @level.knows(reply)
  }

pub data Flight {
  returns: List<Word>,
  is_stranding: Bool,
  // The computer decides as soon as the ball is hit, and plays this word when the ball arrives.
  computer_reply: Word?,
  windup: Int,
  time_limit: Int,
  age: Int = 0,
}

pub fn Flight.is_struck(self) -> Bool { @age >= @windup }

pub fn Flight.elapsed(self) -> Int { max(@age - @windup, 0) }

pub fn Flight.time_left(self) -> Int { max(@time_limit - @elapsed(), 0) }

pub fn Flight.seconds_left(self) -> Int { @time_left().ceil_div(1000) }

pub fn Flight.overtime(self) -> Int { max(@elapsed() - @time_limit, 0) }

pub fn Flight.share_used(self) -> F64 { 1.0 - F64(@time_left()) / F64(@time_limit) }

fn launch(rally: Rally, level: Level, pace: Pace, windup: Int, edit rng: Rng) -> Flight {
  claim if result.computer_reply is some(reply) {
    rally.receiver() == :computer and level.knows(reply)
  }

  returns = rally.legal_returns()
  is_to_human = rally.receiver() == :human
  computer_reply = if is_to_human { none } else { computer.choose_return(rally, level, edit rng) }
  time = if is_to_human { human_time(rally.run(), pace) } else { computer_time(rally.run()) }
  time_limit = if returns.is_empty() { unplayable_time } else { time }
  Flight { returns, is_stranding: rally.is_stranded(), computer_reply, windup, time_limit }
}

pub fn Point.new(take serve: Rally, level: Level, pace: Pace, edit rng: Rng) -> Point {
  flight = launch(serve, level, pace, toss_time, edit rng)
  Point { level, pace, rally: serve, flight }
}

// When a point is over, whoever hit the last shot has won it.
pub fn Point.is_over(self) -> Bool { @flight.time_left() == 0 }

// This leaves out a shot that's still being wound up.
pub fn Point.shots_struck(self) -> Int { @rally.shots.size - Int(not @flight.is_struck()) }

pub fn Point.awaits_human(self) -> Bool {
  @rally.receiver() == :human
    and @flight.is_struck()
    and not @is_over()
    and not @flight.returns.is_empty()
}

// Plays the person's word, or fails with the reason that it's refused. Out of turn, it does
// nothing.
pub fn Point.answer(edit self, reply: Word, edit rng: Rng) {
  claim if fails or not (old self).awaits_human() { identical(self, old self) }

  if not @awaits_human() { return }
  @rally.play(reply)
  next = launch(@rally, @level, @pace, swing_time, edit rng)
  @answered_flight = replace(edit @flight, next)
}

pub fn Point.advance(edit self, time: Int, edit rng: Rng) {
  // Time alone never plays a shot for the person, or a word that the computer doesn't know.
  claim identical(@rally, old @rally)
    or ((old @rally).receiver() == :computer and @level.knows(@rally.ball().word))

  @flight.age += time
  if @flight.time_left() > 0 { return }
  reply = @flight.computer_reply.take() else return
  @rally.play(reply) catch _ { panic("the computer only chooses legal returns") }
  @flight = launch(@rally, @level, @pace, 0, edit rng)
}
