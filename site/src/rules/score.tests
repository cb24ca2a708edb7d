// Each H is a point for the human, and each C one for the computer.
fn score_after(points: Str) -> Score {
  var score = Score()
  for letter in points.replace(" ", "").bytes {
    score.award_point(if letter == 'H' { :human } else { :computer })
  }

  score
}

fn board(points: Str) -> Text {
  score = score_after(points)
  games = "{score.games.human}-{score.games.computer}"
  "{games} {score.points_text(:human)}-{score.points_text(:computer)}"
}

test "a game goes 15, 30, 40" {
  expect board("H") == "0-0 15-0"
  expect board("HCC") == "0-0 15-30"
  expect board("HCCC") == "0-0 15-40"
  expect board("HCCCC") == "0-1 0-0"
}

test "from deuce, it takes two points in a row" {
  expect board("HHHCCC H") == "0-0 AD-40"
  expect board("HHHCCC HC") == "0-0 40-40"
  expect board("HHHCCC HCC") == "0-0 40-AD"
  expect board("HHHCCC HCHH") == "1-0 0-0"
}

test "the serve changes with each game, and two games win" {
  expect score_after("CCC").server() == :human
  expect score_after("CCCC").server() == :computer
  expect score_after("CCCC HHHH").server() == :human
  expect score_after("CCCC HHHH HHH").winner() is none
  expect score_after("CCCC HHHH HHHH").winner() == :human
  expect score_after("CCCC CCCC").winner() == :computer
}

test "the stakes are named" {
  expect score_after("HHCC").stakes() is none
  expect score_after("HHHCC").stakes() == "Game point"
  expect score_after("CCC").stakes() == "Break point"
  expect score_after("HHHCCC").stakes() == "Deuce"
  expect score_after("HHHH HHH").stakes() == "Match point"
  expect score_after("HHHH CCC").stakes() == "Game point"
}

test "once the match is won, the score stands and nothing is at stake" {
  won = each("HHHH HHHH", "HHHH CCCC CCCC")
  expect score_after("{won} CCCC HHHH H") == score_after(won)
  expect score_after(won).stakes() is none
}
