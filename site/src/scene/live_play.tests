import random
import ../rules/point { feed_time, swing_time, toss_time }
import ../rules/rally { Rally, Side }
import ../rules/samples { rally_of }
import ../rules/word { is_anagram }
import ./scene { Figure }

test "the ball waits on the person's side, and goes to their racket when they answer" {
  var rng = random.new(1)
  var played = Point(rally_of("stare start"), :rookie, :standard, edit rng)
  played.advance(toss_time + 3_000)
  waiting = scene_of(played)
  expect 0.05 < waiting.trail[0].depth < 0.2

  played.answer("smart", edit rng)
  expect scene_of(played).trail[0] == waiting.trail[0]
  played.advance(swing_time)
  hit = scene_of(played)
  expect hit.trail[0].depth == 0.0 and hit.shot?.word == "smart" and 1.5 < hit.human.x < 2.5
}

test "a tweener starts from where the ball and the player are, and is struck 250 ms later" {
  var rng = random.new(1)
  var played = Point(rally_of("demon lemon"), :rookie, :standard, edit rng)
  expect played.flight.time_limit == 14_000
  played.advance(toss_time + each(200, 6_000, 13_900))
  waiting = scene_of(played)
  played.answer("melon", edit rng)
  expect scene_of(played).trail[0] == waiting.trail[0]
  expect scene_of(played).human == waiting.human

  played.advance(249)
  expect scene_of(played).shot?.word == "lemon"
  played.advance(1)
  hit = scene_of(played)
  expect hit.shot?.word == "melon" and hit.human.tweener == 1.0 and hit.trail[0].height < 0.2
}

// A millisecond's limits are just above the quickest motion, which is a dash across the court for a
// word that's typed at once.
fn expect_glide(before: Scene, after: Scene) {
  expect before.trail[0].x.is_near(after.trail[0].x, 0.06)
  expect before.trail[0].depth.is_near(after.trail[0].depth, 0.005)
  expect before.trail[0].height.is_near(after.trail[0].height, 0.03)
  expect_figure_glides(before.human, after.human)
  expect_figure_glides(before.computer, after.computer)
}

fn expect_figure_glides(before: Figure, after: Figure) {
  expect before.x.is_near(after.x, 0.06)
  expect before.stride.is_near(after.stride, 0.31)
  expect before.swing.is_near(after.swing, 0.04)
  expect before.tweener.is_near(after.tweener, 0.04)
  expect before.arms_up.is_near(after.arms_up, 0.04)
}

// Watches each millisecond of the opening's last shot and the next three. The person answers after
// `wait`, or at the last moment if that's sooner, and plays a tweener if they can.
fn watch_point(opening: Str, server: Side, wait: Int, seed: Int) -> Rally {
  var rng = random.new(seed)
  var played = Point(rally_of(opening, server: server), :legend, :quick, edit rng)
  played.advance(toss_time)
  most_shots = played.rally.shots.size + 3
  var shown = scene_of(played)
  while played.flight.overtime() < 1_000 and played.shots_struck() <= most_shots {
    if played.awaits_human()
        and (played.flight.elapsed() >= wait or played.flight.time_left() == 1) {
      returns = copy played.flight.returns
      tweener = returns.first_where(reply => is_anagram(played.rally.ball().word, reply))
      played.answer(tweener else returns[rng.below(returns.size)], edit rng)
      expect scene_of(played) == shown
    }

    played.advance(1)
    next = scene_of(played)
    expect_glide(shown, next)
    shown = next
  }

  played.rally
}

test "nothing jumps around a tweener by either side, however early or late the word is typed" {
  set_time_limit(120s)
  rally =
    watch_point("demon lemon", each(Side.human, Side.computer), each(0, 200, 6_000, 20_000), 1)
  expect rally.shots[2].stroke == :tweener
}

// The first two end by stranding their receiver, and the last with a tweener.
const openings = [
  "demon lemon",
  "shark share stare spare",
  "stare",
  "shark share stare spare pears",
]

test "nothing jumps in any live point" (opening: u8, server: Side, wait: u16, seed: u16) {
  set_time_limit(120s)
  _ = watch_point(openings[Int(opening) % openings.size], server, wait, seed)
}

test "a practice ball glides to where it was hit from, and then comes just as it did in the match" {
  set_time_limit(120s)
  rally = each(
    rally_of("prime prize pride bride"),
    rally_of("shark share stare spare pears", server: :computer),
    rally_of("shark share stare spare pears bears"),
  )

  var fed = Point.feed(rally, :rookie, :standard)
  for _ in 0..feed_time {
    before = scene_of(fed)
    expect before.shots_struck == rally.shots.size - 1
    fed.advance(1)
    expect_glide(before, scene_of(fed))
  }

  var rng = random.new(1)
  var played = Point(rally, :rookie, :standard, edit rng)
  played.advance(toss_time)
  expect scene_of(fed) == scene_of(played)
}

test "a serve is tossed and hit in practice just as in a match" {
  var rng = random.new(1)
  serve = rally_of("mouth", server: :computer)
  var fed = Point.feed(serve, :rookie, :standard)
  var played = Point(serve, :rookie, :standard, edit rng)
  for _ in 0..20 {
    expect scene_of(fed) == scene_of(played)
    fed.advance(50)
    played.advance(50)
  }
}
