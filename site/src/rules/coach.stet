// The hint that a person gets once half of their time has gone.
import ./point { Point }
import ./word { changed_lane }

// Gives one of the commonest returns with part of it hidden, such as "st?re".
pub fn hint(point: Point) -> Text? {
  if not point.awaits_human() or point.flight.share_used() < 0.5 { return none }
  reply = try point.flight.returns.first()
  lane = changed_lane(point.rally.ball().word, reply) else return "{reply[..2]}???"
  "{reply[..lane]}?{reply[lane + 1..]}"
}
