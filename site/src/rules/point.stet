// One point as it's played: a rally, and the clock that runs on its latest shot.
//
// A match uses `new` and `answer`, which take the computer's luck and have it plan a reply.
// Practice uses `feed` and `hit`, which don't.
import random { Rng }
import ./computer { Thought }
import ./dictionary { Level }
import ./rally { Rally }
import ./rulebook
import ./timing { Pace, computer_time, human_time }
import ./word { Word }

// These are the times from choosing a word to hitting the ball. No clock runs during them.
pub const toss_time = 800
pub const swing_time = 250

// A ball that's fed waits this long, while the court shows what led up to it.
pub const feed_time = 800

// A ball that no word can return flies straight past, so that nobody searches in vain.
const unplayable_time = 900

pub type Point {
  pub readonly level: Level,
  pub readonly pace: Pace,
  pub readonly rally: Rally,
  pub readonly flight: Flight,
  // The flight that the person last cut short by answering.
  pub readonly answered_flight: Flight? = none,
}
  claim if @flight.computer_reply is some(reply) {
    @rally.receiver() == :computer and @level.knows(reply) and @rally.is_legal(reply)
  }
  claim is_flight_of(@flight, @rally, @pace)
  claim @flight.age >= 0 and 0 <= @flight.windup <= 800
  // The computer never loses a point with a word in hand.
  claim if @flight.computer_reply is not none { not @flight.has_arrived() }

pub data Flight {
  returns: List<Word>,
  is_stranding: Bool,
  // These are kept so that a claim can say that the reply is the right one.
  thoughts: List<Thought> = [],
  // The computer decides as soon as the ball is hit, and plays this word when the ball arrives.
  computer_reply: Word? = none,
  windup: Int,
  time_limit: Int,
  age: Int = 0,
}

pub fn Flight.is_struck(self) -> Bool { @age >= @windup }

pub fn Flight.elapsed(self) -> Int { max(@age - @windup, 0) }

pub fn Flight.time_left(self) -> Int { max(@time_limit - @elapsed(), 0) }

pub fn Flight.seconds_left(self) -> Int {
  spec left = @time_limit - max(@age - @windup, 0)
  claim if left > 0 { 1000 * (result - 1) < left <= 1000 * result } else { result == 0 }

  @time_left().ceil_div(1000)
}

pub fn Flight.overtime(self) -> Int { max(@elapsed() - @time_limit, 0) }

pub fn Flight.share_used(self) -> F64 { 1.0 - F64(@time_left()) / F64(@time_limit) }

fn launch(rally: Rally, pace: Pace, windup: Int) -> Flight {
  claim is_flight_of(result, rally, pace) and result.windup == windup and result.age == 0
  claim result.computer_reply is none

  returns = rally.legal_returns()
  is_to_human = rally.receiver() == :human
  time = if is_to_human { human_time(rally.run(), pace) } else { computer_time(rally.run()) }
  time_limit = if returns.is_empty() { unplayable_time } else { time }
  Flight { returns, is_stranding: rally.is_stranded(), windup, time_limit }
}

pub fn Point.new(take serve: Rally, level: Level, pace: Pace, edit rng: Rng) -> Point {
  claim identical(result.rally, old serve) and result.level == level and result.pace == pace
  claim result.flight.age == 0 and result.is_contested()

  flight = launch(serve, pace, toss_time)
  var point = Point { level, pace, rally: serve, flight }
  point.plan_reply(edit rng)
  point
}

// Takes up a rally just before its last shot is hit.
pub fn Point.feed(take rally: Rally, level: Level, pace: Pace) -> Point {
  claim identical(result.rally, old rally) and result.level == level and result.pace == pace
  claim result.flight.age == 0 and result.flight.computer_reply is none

  flight = launch(rally, pace, feed_time)
  Point { level, pace, rally, flight }
}

// This is where the computer thinks. Without it, a ball to the computer goes by.
fn Point.plan_reply(edit self, edit rng: Rng) {
  proved require @flight.age == 0
  claim @is_contested() and @flight.age == 0
  claim identical(@rally, old @rally) and @has_settings_of(old self)

  if @rally.receiver() == :human { return }
  @flight.thoughts = computer.think(@rally, @level, edit rng)
  @flight.computer_reply = computer.choose_return(@rally, @flight.thoughts, @flight.time_limit)
}

// When a point is over, whoever hit the last shot has won it.
pub fn Point.is_over(self) -> Bool {
  claim result == @flight.has_arrived()

  @flight.time_left() == 0
}

// This leaves out a shot that's still being wound up.
pub fn Point.shots_struck(self) -> Int { @rally.shots.size - Int(not @flight.is_struck()) }

pub fn Point.awaits_human(self) -> Bool {
  claim result == (@is_in_time() and rulebook.legal_returns(@rally.shots).size > 0)

  @rally.receiver() == :human
    and @flight.is_struck()
    and not @is_over()
    and not @flight.returns.is_empty()
}

// Plays the person's word, or fails with the reason that it's refused. Out of turn, it does
// nothing.
pub fn Point.hit(edit self, reply: Word) {
  claim if fails or not (old self).awaits_human() { identical(self, old self) }
  claim fails == ((old self).awaits_human() and not (old @rally).is_legal(reply))
  claim @follows_answer(old self, reply)
  claim never panics

  if not @awaits_human() { return }
  @rally.play(reply)
  next = launch(@rally, @pace, swing_time)
  @answered_flight = replace(edit @flight, next)
}

// Hits the person's word, and then has the computer plan its reply.
pub fn Point.answer(edit self, reply: Word, edit rng: Rng) {
  claim if fails or not (old self).awaits_human() { identical(self, old self) }
  claim fails == ((old self).awaits_human() and not (old @rally).is_legal(reply))
  claim @follows_answer(old self, reply)
  claim if (old self).is_contested() { @is_contested() }
  claim never panics

  if not @awaits_human() { return }
  @hit(reply)
  @plan_reply(edit rng)
}

pub fn Point.advance(edit self, time: Size) {
  claim @follows_wait(old self, time)
  claim never panics except [clock_is_full]

  // Time alone never plays a shot for the person, or a word that the computer doesn't know.
  claim identical(@rally, old @rally)
    or ((old @rally).receiver() == :computer and @level.knows(@rally.ball().word))

  // The person can answer from the moment that the computer returns the ball.
  claim if @rally.shots.size > (old @rally).shots.size { @is_in_time() }

  @flight.age = @flight.age.checked_add(time) else clock_is_full()
  if @flight.time_left() > 0 { return }
  reply = @flight.computer_reply.take() else return
  @rally.play(reply) catch _ { panic("the computer only chooses legal returns") }
  @flight = launch(@rally, @pace, 0)
}

fn clock_is_full() -> never { panic("a ball has been in flight for millions of years") }

// The rest of this file is only for the claims.

spec fn is_flight_of(flight: Flight, rally: Rally, pace: Pace) -> Bool {
  flight.returns == rulebook.legal_returns(rally.shots)
    and flight.is_stranding == rulebook.is_stranded(rally.shots)
    and flight.time_limit == time_allowed(rally, pace)
}

// If the ball is the computer's to return, it has thought of its words and chosen the best.
pub spec fn Point.is_contested(self) -> Bool {
  if @rally.receiver() == :human { return true }
  computer.are_thoughts_of(@flight.thoughts, @rally, @level)
    and computer.is_best_choice(
      @flight.computer_reply, @rally, @flight.thoughts, @flight.time_limit,
    )
}

// These are the README's times, written out apart from the table that the code reads.
spec fn time_allowed(rally: Rally, pace: Pace) -> Int {
  if rulebook.legal_returns(rally.shots).size == 0 { return 900 }
  seconds = 20 - 3 * rulebook.lanes_to_run(rally.shots)
  if rally.receiver() == :computer { return seconds * 125 }
  match pace {
    :relaxed => seconds * 2_000
    :standard => seconds * 1_000
    :quick => seconds * 600
  }
}

pub spec fn Flight.has_arrived(self) -> Bool { @age >= @windup + @time_limit }

// Whether the person's clock is running.
pub spec fn Point.is_in_time(self) -> Bool {
  @rally.receiver() == :human and @flight.age >= @flight.windup and not @flight.has_arrived()
}

// A legal word that's typed in time is played, and the computer's clock starts afresh. No other
// word changes anything.
pub spec fn Point.follows_answer(self, earlier: Point, reply: Word) -> Bool {
  if earlier.is_in_time() and earlier.rally.is_legal(reply) {
    @follows_shot(earlier, reply)
  } else {
    identical(self, earlier)
  }
}

// The clock runs by just the time that passed, until the ball reaches a computer that has a reply.
pub spec fn Point.follows_wait(self, earlier: Point, time: Size) -> Bool {
  flight = earlier.flight
  if flight.computer_reply is some(reply)
      and flight.age + time >= flight.windup + flight.time_limit {
    return @follows_shot(earlier, reply)
  }

  @flight.age == flight.age + time
    and identical(@flight, Flight { ..flight, age: @flight.age })
    and identical(@rally, earlier.rally)
    and @has_settings_of(earlier)
}

spec fn Point.follows_shot(self, earlier: Point, reply: Word) -> Bool {
  @rally.shots == earlier.rally.shots + [rulebook.shot_for(earlier.rally.shots, reply)]
    and @rally.server == earlier.rally.server
    and @flight.age == 0
    and @has_settings_of(earlier)
}

spec fn Point.has_settings_of(self, other: Point) -> Bool {
  @level == other.level and @pace == other.pace
}

// This compares the clocks of any two points, and not just the table of times.
pub proof fn longer_run_shortens_the_clock(near: Point, far: Point) {
  require near.pace == far.pace and near.rally.receiver() == far.rally.receiver()
  require near.flight.returns.size > 0 and near.rally.run() < far.rally.run()
  claim far.flight.time_limit < near.flight.time_limit
}

pub proof fn person_has_time_to_type(point: Point, reply: Word) {
  require point.rally.receiver() == :human and point.rally.is_legal(reply)
  claim point.flight.time_limit >= 4_000
}

// With time for its slowest word, the computer needs no luck. It can't miss a ball that it knows a
// return of, or pass over a tougher one.
pub proof fn unhurried_computer_plays_its_best(point: Point, known: Word) {
  require point.rally.receiver() == :computer and point.is_contested()
  require point.flight.time_limit >= computer.slowest_recall(point.level)
  require point.rally.is_legal(known) and point.level.knows(known)
  claim point.flight.computer_reply is some(reply)
    and rulebook.replies_left(point.rally.shots, reply)
      <= rulebook.replies_left(point.rally.shots, known)
}
