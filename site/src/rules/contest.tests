import ./dictionary { all_words }
import ./samples { ball_of, basket_of, rally_of }
import ./working_out { count_changes }

fn offered(contest: Contest) -> List<Word> {
  :choosing_serve(offers) = contest.phase else return []
  offers.map(offer => offer.ball().word)
}

// Plays as someone who finds a return for each of their first few balls, and then goes blank.
fn play_out(edit contest: Contest, longest_rally: Int, kept: Basket = Basket()) {
  while contest.score.winner() is none {
    match copy contest.phase {
      :choosing_serve(offers) => _ = contest.serve(offers[0].ball().word)
      :playing(point) if point.awaits_human() and point.rally.shots.size < longest_rally => {
        contest.answer(point.flight.returns[point.flight.returns.size - 1])
      }
      :playing(_) => contest.advance(500)
      :point_over(_) => contest.start_next_point(kept)
    }
  }
}

test "only a word on offer can be served, and only once" {
  var contest = Contest(:rookie, :standard, 1)
  offers = offered(contest)
  expect Set.of(offers).size == 3
  expect not contest.serve("zebra")
  expect contest.serve(offers[1])
  expect not contest.serve(offers[0])
  contest.start_next_point(Basket())
  expect contest.phase is :playing(point) and point.rally.ball().word == offers[1]
}

test "a point is scored once, however long the person waits afterward" {
  var contest = Contest(:legend, :standard, 1)
  expect contest.serve(offered(contest)[0])
  for _ in 0..100 { contest.advance(1_000) }
  expect contest.score.points.computer == 1 and contest.score.points.human == 0
}

test "someone who never answers loses in eight points, and then the match is over" {
  var contest = Contest(:legend, :quick, 1)
  play_out(edit contest, 0)
  contest.start_next_point(Basket())
  expect contest.score.winner() == :computer and contest.finished_rallies.size == 8
  expect contest.finished_rallies.count(rally => rally.server == :computer) == 4
  expect contest.phase is :point_over(_)
}

test "whole matches keep the rules" {
  level = each(Level.rookie, Level.club, Level.pro, Level.legend)
  var contest = Contest(level, :standard, each(0..3))
  play_out(edit contest, 12)
  for rally in contest.finished_rallies {
    words = rally.shots.map(shot => shot.word)
    expect Set.of(words).size == words.size
    expect all_words.count(reply => count_changes(words[0], reply) == 1) >= 3
    for index, shot in rally.shots {
      if rally.hitter(index) == :computer { expect level.knows(shot.word) }
      if shot.stroke == :ordinary { expect count_changes(words[index - 1], shot.word) == 1 }
    }
  }
}

// The claims say what each call does. This shows that the calls add up to a match that ends.
test "a match comes to an end, even if calls come out of turn" (
  level: Level,
  pace: Pace,
  seed: u16,
) {
  set_time_limit(120s)
  var contest = Contest(level, pace, seed), rng = random.new(seed)
  for _ in 0..5_000 {
    returns = contest.point()?.flight.returns else offered(contest)
    attempt = rng.choice(if rng.chance(0.5) { returns[..] } else { all_words[..] }) else "zzzzz"
    match rng.below(4) {
      0 => _ = contest.serve(attempt)
      1 => contest.answer(attempt) catch _ {}
      2 => contest.advance(rng.below(20_000))
      else => contest.start_next_point(Basket())
    }
  }

  winner = contest.score.winner()
  expect winner is not none and contest.finished_rallies.last()?.last_hitter() == winner
  expect contest.finished_rallies.count(rally => rally.last_hitter() == winner) >= 8
}

test "the person's word counts once it's accepted, and the computer's serve once it's hit" {
  var contest = Contest(:legend, :standard, 1)
  expect contest.rally_so_far() is none
  expect contest.serve(offered(contest)[0])
  expect contest.rally_so_far()?.shots.size == 1

  while contest.score.server() == :human {
    contest.start_next_point(Basket())
    if offered(contest).first() is some(offer) { expect contest.serve(offer) }
    contest.advance(30_000)
  }

  contest.start_next_point(Basket())
  contest.advance(799)
  expect contest.rally_so_far() is none
  contest.advance(1)
  expect contest.rally_so_far()?.shots.size == 1
}

test "a ball is missed only when the person's time has run out, and it had a return" {
  (words, level, is_missed) = each(
    ("leaks leaps", Level.pro, true),
    ("mouth month", Level.pro, false),
    ("basic", Level.rookie, false),
  )

  var rng = random.new(1)
  point = Point(rally_of(words), level, :standard, edit rng)
  var contest = Contest { rng, level, pace: :standard, phase: :playing(point) }
  while contest.phase is :playing(_) {
    expect contest.missed_ball() is none
    contest.advance(100)
  }

  expect contest.missed_ball() == if is_missed { ball_of(words, opponent: level) } else { none }
}

fn words_served_by(server: Side, contest: Contest) -> List<Word> {
  contest.finished_rallies.filter(rally => rally.server == server).map(rally => rally.shots[0].word)
}

test "the computer serves each starred word once, in order, unless the person has served it" {
  var contest = Contest(:legend, :standard, 1)
  offers = offered(contest)
  kept = basket_of([
    ball_of("share spare"),
    ball_of(offers[0], stars: 1),
    ball_of("heaps neaps", stars: 1),
    ball_of(offers[1], stars: 1),
  ])

  play_out(edit contest, 0, kept: kept)
  served = words_served_by(:computer, contest)
  expect words_served_by(:human, contest)[0] == offers[0] and served[..2] == ["neaps", offers[1]]
  expect served.size == 4 and served[2..].all(word => kept.balls.all(ball => ball.word() != word))
}

test "a basket with no stars changes nothing in a match, down to its luck" (
  level: Level,
  seed: u16,
) {
  set_time_limit(120s)
  var without = Contest(level, :standard, seed), beside = Contest(level, :standard, seed)
  play_out(edit without, 4)
  play_out(edit beside, 4, kept: basket_of([ball_of("leaks leaps"), ball_of("pride bride")]))
  expect beside.finished_rallies == without.finished_rallies
}
