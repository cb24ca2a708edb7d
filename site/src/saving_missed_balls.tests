// When a match puts a ball in the basket.
import test_tabs { role, wait }
import ./rules/samples { ball_of }
import ./testing/court { let_time_run_out, quit }
import ./testing/matches { draw_ball, start_match }
import ./testing/pages { store_balls, stored_balls }

with test_tabs

test "a ball is saved as the time runs out, and only once" {
  set_time_limit(120s)
  tab = start_match()
  ball = draw_ball(tab)
  while tab.count(role(:timer)) > 0 {
    expect stored_balls(tab) == []
    wait(400ms)
  }

  expect stored_balls(tab) == [ball]
  store_balls(tab, [])
  wait(2s)
  quit(tab)
  expect stored_balls(tab) == []
}

test "leaving while the clock runs adds no ball" {
  tab = start_match()
  _ = draw_ball(tab)
  if each(true, false) { quit(tab) } else { tab.reload() }
  wait(1s)
  expect stored_balls(tab) == []
}

test "a miss replaces that word's older ball, and keeps those that this tab hasn't heard of" {
  set_time_limit(120s)
  tab = start_match()
  ball = draw_ball(tab)
  older = ball_of("{ball.rally.shots[0].word} {ball.word()}", stars: 1, opponent: :pro)
  bride = ball_of("prime prize pride bride")
  store_balls(tab, [older, copy bride], is_heard: false)
  let_time_run_out(tab)
  expect stored_balls(tab) == [bride, ball]
}

test "two matches at once keep each other's balls" {
  set_time_limit(120s)
  tabs = [start_match(), start_match()]
  balls = [draw_ball(tabs[0]), draw_ball(tabs[1])]
  for tab in tabs { let_time_run_out(tab) }
  kept = stored_balls(tabs[0])
  expect kept.size == 2 and kept.has(balls[0]) and kept.has(balls[1])
}
