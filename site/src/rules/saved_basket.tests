import ./samples { ball_of, basket_of, served_balls }

const leaps = `{"rally":"human-leaks-leaps","opponent":"pro","stars":1}`
const mouth = `{"rally":"computer-mouth","opponent":"rookie","stars":0}`

fn parse_text(balls: Str) -> List<Ball> {
  parse(json.decode<SavedBasket>("\{\"balls\":[{balls}]}")).balls
}

test "a basket reads back as it was written" {
  kept = basket_of([ball_of("leaks leaps", stars: 1, opponent: :pro), ball_of("mouth")])
  expect json.encode(write(kept)) == "\{\"balls\":[{leaps},{mouth}]}"
  expect parse_text("{leaps},{mouth}") == kept.balls

  full = basket_of(served_balls(50))
  expect parse(write(full)) == full
}

test "a saved ball that breaks a rule is dropped, and the rest stay" {
  broken = each(
    `{"rally":"human-mouth-month","opponent":"rookie","stars":0}`,
    `{"rally":"human-stare-tears","opponent":"rookie","stars":0}`,
    `{"rally":"human-stare","opponent":"rookie","stars":0}`,
    `{"rally":"human-leads-leaps","opponent":"rookie","stars":2}`,
    `{"rally":"computer-stare","opponent":"rookie","stars":-1}`,
    `{"rally":"computer-stare","opponent":"umpire","stars":0}`,
    `{"rally":"computer-stare","rally":"computer-share","opponent":"rookie","stars":0}`,
    `{"rally":7}`,
    `null`,
  )

  expect parse_text("{leaps},{broken},{mouth}") == parse_text("{leaps},{mouth}")
}

test "a word that's saved twice is kept once, and no more than 50 balls are" {
  expect parse_text("{leaps},{mouth},{leaps}") == parse_text("{mouth},{leaps}")
  balls = served_balls(52)
  expect parse_text(balls.map(ball => json.encode(write_ball(ball))).join(",")) == balls[2..]
}
