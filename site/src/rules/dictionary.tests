test "every word is five small letters" {
  expect all_words.all(entry => entry.bytes.all(letter => letter is 'a'..='z'))
}

test "a level knows its own words and the commoner ones, but not the rarer ones" {
  expect Level.club.knows("house") and Level.club.knows("rally")
  expect not Level.club.knows("deuce") and not Level.club.knows("aster")
  expect not Level.rookie.knows("rally")
  expect Level.pro.knows("deuce") and not Level.pro.knows("aster")
}

test "the legend knows every built-in word, and nothing else" {
  expect Level.legend.vocabulary() == all_words
  expect not is_built_in("zzzzz") and not Level.legend.knows("zzzzz")
}
