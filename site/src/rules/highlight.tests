import ./samples { rally_of }

test "a tweener counts as three shots, and a tie isn't enough" {
  flashy = rally_of("demon lemon melon")
  expect beats(flashy, none)
  expect beats(flashy, rally_of("stare share shore store"))
  expect not beats(flashy, rally_of("stare share shore store stone"))
  expect beats(rally_of("stare share shore store stone stole"), flashy)
}
