import ./helpers { rally_of }

test "a tweener counts as three shots, and a tie isn't enough" {
  flashy = rally_of("demon lemon melon")
  expect beats(flashy, none)
  expect beats(flashy, rally_of("stare share shore store"))
  expect not beats(flashy, rally_of("stare share shore store stone"))
  expect beats(rally_of("stare share shore store stone stole"), flashy)
}

test "a rally reads back as it was written" {
  rally = rally_of("demon lemon melon", server: :computer)
  expect write(rally) == "computer-demon-lemon-melon"
  expect parse(write(rally)) == rally
}

test "a text that breaks a rule isn't a rally" {
  expect parse(each("", "human", "umpire-stare", "human-zebra", "human-stare-", "human-staré"))
    is none
  expect parse(each("human-stare-share-stare", "human-stare-tears", "human-stare-shore")) is none
}
