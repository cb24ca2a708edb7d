// What the page says about the state of play.
import ./basket { Award, stars_to_learn }
import ./contest { Contest }
import ./dictionary { Level }
import ./point { Point }
import ./rally { Refusal, Side }
import ./round { Round }
import ./score { Score }
import ./word { Word, is_anagram }

const most_words_listed = 3

// A refusal or a hint takes the place of the detail, but the preface stays.
pub data Call { headline: Text, detail: Text, preface: Text? = none }

pub fn Call.new(headline: Str, detail: Str) -> Call { Call { headline, detail } }

pub table opponent_name(level: Level) -> Str {
  :rookie => "Pip"
  :club   => "Dot"
  :pro    => "Serif"
  :legend => "Lexi"
}

pub fn describe(contest: Contest) -> Call {
  match contest.phase {
    :choosing_serve(_) => Call("Your serve", "Type one of these words, or pick it.")
    :playing(point) => Call {
      ..describe_play(point),
      preface: if contest.awaits_basket_return() { "From your basket." } else { none },
    }
    :point_over(point) => Call {
      headline: announce(point.rally.last_hitter(), contest.score, contest.level),
      detail: explain_miss(point),
    }
  }
}

pub fn describe_practice(round: Round, award: Award?) -> Call {
  outcome = round.outcome() else return describe_play(round.point)
  ball = round.ball().word().upper_ascii()
  headline = round.reply().map(reply => "You hit {reply.upper_ascii()}") else "Out of time"
  detail = match outcome {
    _ if award == :ball_gone => "Another tab has taken out this ball, so the basket stays as it is."
    :unaided if award == :stars(stars_to_learn) => "That's its second star, so {ball} is learned!"
    :unaided => "That earns a star. One more, and {ball} is learned."
    :hinted => "The hint was showing, so its stars stay as they were."
    :missed => "{ball} goes to the back of the basket, with no stars."
  }

  Call(headline, detail)
}

fn describe_play(point: Point) -> Call {
  opponent = opponent_name(point.level)
  ball = point.rally.ball().word.upper_ascii()
  run = point.rally.run()
  lanes = run.with_noun("lane", "lanes")
  if point.rally.receiver() == :computer {
    detail = if run == 0 {
      "It's straight at {opponent}."
    } else {
      "{opponent} has {lanes} to run."
    }

    return Call("You hit {ball}", detail)
  }

  if not point.flight.is_struck() {
    action = if point.rally.shots.size == 1 { "serves" } else { "winds up" }
    return Call("{opponent} {action}", "Get ready.")
  }

  if point.flight.returns.is_empty() { return Call("{opponent} hits {ball}", "It's out of reach!") }
  if point.flight.is_stranding { return Call("Stranded by {ball}!", advise_stranded(point)) }
  detail = if run == 0 { "It's coming straight at you." } else { "You have {lanes} to run." }
  Call("Change one letter of {ball}", detail)
}

// The clock is short, so this doesn't send anyone looking for a kind of return that isn't there.
fn advise_stranded(point: Point) -> Text {
  returns = point.flight.returns
  anagrams = returns.count(reply => is_anagram(point.rally.ball().word, reply))
  if anagrams == returns.size { return "No single letter will do. Find an anagram." }
  options = if anagrams == 0 {
    "There's no anagram, so change one letter."
  } else {
    "Change one letter, or find an anagram."
  }

  "You have {point.rally.run()} lanes to run. {options}"
}

fn announce(winner: Side, score: Score, level: Level) -> Text {
  name = if winner == :human { "you" } else { opponent_name(level) }
  if score.winner() is not none { return "Match to {name}" }
  if score.is_between_games() { "Game to {name}" } else { "Point to {name}" }
}

fn explain_miss(point: Point) -> Text {
  ball = point.rally.ball().word.upper_ascii()
  returns = point.flight.returns
  if returns.is_empty() { return "A clean winner: {ball} had no return left." }
  if point.rally.receiver() == :human {
    return "Out of time. You could have played {list(returns)}."
  }

  opponent = opponent_name(point.level)
  known = returns.filter(reply => point.level.knows(reply))
  if known.is_empty() { return "{opponent} doesn't know {list(returns)}." }
  "{opponent} didn't think of {list(known)} in time."
}

fn list(words: [Word]) -> Text {
  var shown = words[..min(words.size, most_words_listed)].map(entry => entry.upper_ascii())
  last = shown.pop() else return ""
  if shown.is_empty() { last } else { "{shown.join(", ")} or {last}" }
}

pub fn explain_refusal(refusal: Refusal, attempt: Word) -> Text {
  reason = match refusal {
    :unknown_word => "isn't in the word book."
    :already_played => "has been played in this rally."
    :not_stranded => "is an anagram, and you aren't stranded."
    :too_many_changes => "changes more than one letter."
  }

  "{attempt.upper_ascii()} {reason}"
}
