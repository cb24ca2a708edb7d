// What's shown on the court to help the person, while it's their turn to type.
import ../rules/coach
import ../rules/point { Point }
import ../rules/word { Lane }

pub data Entry {
  typed: Text,
  // If `typed` has just been refused, this is how long ago.
  since_refused: F64? = none,
  // A serve has none.
  turn: Turn? = none,
}

pub data Turn {
  ball: Text,
  share_left: F64,
  seconds_left: Int,
  opponent_lane: Lane,
  is_stranded: Bool,
  hint: Text?,
}

// The count of seconds and the ring around the ball both turn red for this.
pub fn Turn.is_clock_low(self) -> Bool { @seconds_left <= 3 }

pub fn turn_of(point: Point, wants_hints: Bool) -> Turn {
  Turn {
    ball: point.rally.ball().word,
    share_left: 1.0 - point.flight.share_used(),
    seconds_left: point.flight.seconds_left(),
    opponent_lane: point.rally.hit_from(point.rally.shots.size - 1),
    is_stranded: point.flight.is_stranding,
    hint: if wants_hints { coach.hint(point) } else { none },
  }
}
