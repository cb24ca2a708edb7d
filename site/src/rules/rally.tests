import ./samples { rally_of }

test "a serve needs three legal returns" {
  expect Rally.serve(:human, "zebra") is none
  expect Rally.serve(:human, "ztare") is none

  // CHIEF has only THIEF, and DANCE has only LANCE and DUNCE.
  expect Rally.serve(:human, "chief") is none
  expect Rally.serve(:human, "dance") is none
  expect rally_of("basic").legal_returns() == ["basil", "basin", "basis"]
}

test "a return flies down the lane of the changed letter" {
  expect rally_of("light night").ball() == Shot { word: "night", lane: 0, stroke: :ordinary }
  expect rally_of("stare start").ball() == Shot { word: "start", lane: 4, stroke: :ordinary }
}

test "the players take turns" {
  expect rally_of("stare").receiver() == :computer
  expect rally_of("stare share").receiver() == :human
  expect rally_of("stare", server: :computer).receiver() == :human
}

test "a player runs from the lane where they last hit the ball" {
  played = rally_of("stare stark spark shark")
  expect played.shots.map(shot => shot.lane) == [2, 4, 1, 1]
  expect [0, 1, 2, 3].map(index => played.run_for(index)) == [0, 2, 1, 3]
}

test "a refusal says which rule was broken" {
  var played = rally_of("stare share")
  expect played.play("shxre") fails Refusal.unknown_word
  expect played.play("share") fails Refusal.already_played
  expect played.play("stare") fails Refusal.already_played
  expect played.play("store") fails Refusal.too_many_changes
  expect played.play("hears") fails Refusal.not_stranded
  expect played == rally_of("stare share")
}

test "a run of three lanes allows an anagram, which goes far from the opponent" {
  var played = rally_of("shark share stare spare")
  expect played.run() == 3 and played.is_stranded()
  expect played.legal_returns().has("pears") and played.legal_returns().has("space")
  played.play("pears")
  expect played.ball() == Shot { word: "pears", lane: 4, stroke: :tweener }
}

test "having no ordinary return allows an anagram, however short the run" {
  played = rally_of("demon lemon")
  expect played.run() == 2 and played.is_stranded()
  expect played.legal_returns() == ["melon"]
}

test "a tweener never flies down a lane whose letter stayed" {
  expect tweener_lane("trail", "trial", 0) == 3
  expect tweener_lane("trail", "trial", 4) == 2
  expect tweener_lane("spare", "pears", 2) == 0
}

test "a tweener is aimed from where the opponent stands, and not from where the ball is" {
  // MELON changes lanes 0 and 2. The ball is in the first, and the opponent in the second.
  expect rally_of("demon lemon melon").ball().lane == 0
}
