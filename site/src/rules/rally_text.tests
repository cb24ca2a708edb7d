import ./samples { rally_of }

test "a rally reads back as it was written" {
  rally = rally_of("demon lemon melon", server: :computer)
  expect write(rally) == "computer-demon-lemon-melon"
  expect parse(write(rally)) == rally
}

test "a text that breaks a rule isn't a rally" {
  expect parse(each("", "human", "umpire-stare", "human-zebra", "human-stare-", "human-staré"))
    is none
  expect parse(each("human-stare-share-stare", "human-stare-tears", "human-stare-shore")) is none
}

test "a rally that's played until no return is left reads back too" {
  var rally = rally_of(each("stare", "light", "bears"), server: each(Side.human, Side.computer))
  while rally.legal_returns().last() is some(reply) { rally.play(reply) }
  expect rally.shots.size > 3 and parse(write(rally)) == rally
}
