// The hint that a person gets once half of their time has gone.
import ./dictionary { has_only_letters }
import ./point { Point }
import ./rulebook
import ./word { Word, changed_lane }

// Gives one of the commonest returns with part of it hidden, such as "st?re".
pub fn hint(point: Point) -> Text? {
  spec is_late = 2 * (point.flight.age - point.flight.windup) >= point.flight.time_limit
  claim (result is not none) == (point.awaits_human() and is_late)
  claim if result is some(pattern) {
    commonest = rulebook.legal_returns(point.rally.shots)[0]
    point.rally.is_legal(commonest) and is_hint_for(pattern, point.rally.ball().word, commonest)
  }

  claim never panics

  // It never gives the whole word away.
  claim if result is some(pattern) { pattern.bytes.has('?') }

  flight = point.flight
  if not point.awaits_human() or 2 * flight.time_left() > flight.time_limit { return none }
  reply = try flight.returns.first()
  proof has_only_letters(reply)
  hide_part(point.rally.ball().word, reply)
}

fn hide_part(ball: Word, reply: Word) -> Text {
  claim is_hint_for(result, ball, reply)

  lane = changed_lane(ball, reply) else return "{reply[..2]}???"
  "{reply[..lane]}?{reply[lane + 1..]}"
}

// An ordinary return has its new letter hidden, and an anagram its last three.
spec fn is_hint_for(pattern: Str, ball: Word, reply: Word) -> Bool {
  is_ordinary = rulebook.differ_in_one_lane(ball, reply)
  pattern.size == 5 and every lane in 0..5 {
    is_hidden = if is_ordinary { ball[lane] != reply[lane] } else { lane >= 2 }
    pattern[lane] == if is_hidden { '?' } else { reply[lane] }
  }
}
