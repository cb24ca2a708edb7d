// What each legal return of a ball would have done, which is listed after it in practice.
import ./rally { Rally, Shot }
import ./rulebook
import ./word { Word }

// `run` is the lanes that the shot makes the opponent run, and `replies` counts every level's
// words.
pub data Return { shot: Shot, run: Int, replies: Int }

// The toughest come first.
pub fn list_returns(rally: Rally) -> List<Return> {
  claim is_permutation(result.map(entry => entry.shot.word), rulebook.legal_returns(rally.shots))
  claim every entry in result { is_return_of(entry, rally) }
  claim every i in 1..result.size { may_precede(result[i - 1], result[i]) }

  var returns = rally.legal_returns().map(reply => try_out(rally, reply))
  returns.sort_by(entry => (entry.replies, -entry.run, entry.shot.word[..]))
  returns
}

fn try_out(rally: Rally, reply: Word) -> Return {
  proved require rally.is_legal(reply)
  claim result.shot.word == reply and is_return_of(result, rally)

  var after = copy rally
  after.play(reply) catch _ { panic("only legal returns are listed") }
  Return { shot: after.ball(), run: after.run(), replies: after.legal_returns().size }
}

// The rest of this file is only for the claims.

spec fn is_return_of(entry: Return, rally: Rally) -> Bool {
  entry.shot == rulebook.shot_for(rally.shots, entry.shot.word)
    and entry.run == (entry.shot.lane - rulebook.hitter_lane(rally.shots)).abs()
    and entry.replies == rulebook.replies_left(rally.shots, entry.shot.word)
}

spec fn may_precede(first: Return, second: Return) -> Bool {
  if first.replies != second.replies { return first.replies < second.replies }
  if first.run != second.run { return first.run > second.run }
  first.shot.word <= second.shot.word
}
