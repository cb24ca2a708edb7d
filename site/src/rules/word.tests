test "the changed lane is the position of the one new letter" {
  expect changed_lane("light", "night") == 0
  expect changed_lane("stare", "share") == 1
  expect changed_lane("stare", "store") == 2
  expect changed_lane("stare", "stage") == 3
  expect changed_lane("stare", "start") == 4
}

test "no lane is changed by the same word, or by two new letters" {
  expect changed_lane("stare", "stare") is none
  expect changed_lane("stare", "shore") is none
  expect changed_lane("trail", "trial") is none
}

test "an anagram has each letter as often as the word does" {
  expect is_anagram("stare", "tears")
  expect is_anagram("trail", "trial")
  expect not is_anagram("stare", "stare")
  expect not is_anagram("stare", "start")
  expect not is_anagram("state", "tease")
}
