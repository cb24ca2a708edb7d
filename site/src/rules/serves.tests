import ./dictionary { all_words }
import ./rally_text
import ./samples { ball_of, basket_of, rally_of }
import ./working_out { count_changes }

// `draw` would panic if it ran out of words, and no claim rules that out.
test "the word list has hundreds of serves to draw" {
  set_time_limit(120s)
  everyday = all_words.filter(entry => Level.rookie.knows(entry))
  var rng = random.new(1)
  for serve in draw(:human, 200, edit rng) {
    expect everyday.count(reply => count_changes(serve.ball().word, reply) == 1) >= 3
  }
}

test "the serves change from one point to the next" {
  var rng = random.new(1), served = Set<Word>()
  for _ in 0..20 { served.add(draw(:computer, 1, edit rng)[0].ball().word) }
  expect served.size >= 17
}

// Each of these has a return, such as MONTH for MOUTH, that no word answers.
const losing_serves = """
  calls capes cheat faces flame grape grass grave kinds knows
  meals mouth nests pumps rains stars timed whose winds would
  """

fn draw_words(server: Side, count: Size) -> List<Word> {
  var rng = random.new(1)
  draw(server, count, edit rng).map(serve => serve.ball().word).sorted()
}

test "the computer has 492 serves, and the person is offered all but the 20 that can lose at once" {
  set_time_limit(120s)
  losing = losing_serves.words().list()
  (served, offered) = (draw_words(:computer, 492), draw_words(:human, 472))
  expect offered.filter(word => losing.has(word)) == []
  expect offered == served.filter(word => not losing.has(word))
  expect offered.has("stare") and served.has("mouth")
}

test "a rally that begins with a serve that can lose at once still opens" {
  for word in losing_serves.words() { expect rally_text.parse("human-{word}")?.shots.size == 1 }
}

fn picked(balls: [Ball], level: Level = :rookie, played: [Rally] = []) -> Text? {
  pick_from_basket(basket_of(balls), level, played).map(rally_text.write)
}

test "the first starred word is served afresh, and a ball with no star is left for practice" {
  spare = ball_of("share spare")
  bride = ball_of("prime prize pride bride", stars: 1)
  expect picked([copy spare, bride, ball_of("leaks leaps", stars: 1)]) == "computer-bride"
  expect picked([spare]) is none and picked([]) is none
}

test "a word is skipped once either side has served it, but not for having been a return" {
  balls = [ball_of("leaks leaps", stars: 1), ball_of("pride bride", stars: 1)]
  leaps = rally_of("leaps leads", server: each(Side.all))
  expect picked(balls, played: [copy leaps]) == "computer-bride"
  expect picked(balls, played: [rally_of("bride"), leaps]) is none
  expect picked(balls, played: [rally_of("leaks leaps")]) == "computer-leaps"
}

test "an opponent serves just the words that it knows, whoever the ball was missed against" {
  neaps = ball_of("heaps neaps", stars: 1, opponent: :legend)
  balls = [neaps, ball_of("leaks leaps", stars: 1, opponent: :legend)]
  expect picked(balls, level: :legend) == "computer-neaps"
  expect picked(balls, level: each(Level.rookie, Level.club, Level.pro)) == "computer-leaps"
}

test "a word with fewer than three returns isn't served" {
  lemon = ball_of("demon lemon", stars: 1)
  expect picked([copy lemon]) is none
  expect picked([lemon, ball_of("pride bride", stars: 1)]) == "computer-bride"
}
