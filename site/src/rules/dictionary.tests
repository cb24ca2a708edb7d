import codec
import sha256

// A saved or shared rally is judged by today's words. Removing one breaks the rallies that hold it,
// and adding one can break a tweener: with LEMAN, nobody is stranded in DEMON, LEMON, MELON. So
// don't just update the digest. Sorting leaves a word free to move to another level.
test "the set of words is fixed: provide for old rallies first, or saved and shared ones won't open" {
  words_of_old_rallies = "9dbc660adb9fb57da2ef93039a46d84bbd1cb86455d15112a7ee81b51fe0b5d9"
  expect codec.hex(sha256.sha256(all_words.sorted().join(" "))) == words_of_old_rallies
}

test "every word is five small letters" {
  expect all_words.all(entry => entry.bytes.all(letter => letter is 'a'..='z'))
}

test "a level knows its own words and the commoner ones, but not the rarer ones" {
  expect Level.club.knows("house") and Level.club.knows("rally")
  expect not Level.club.knows("deuce") and not Level.club.knows("aster")
  expect not Level.rookie.knows("rally")
  expect Level.pro.knows("deuce") and not Level.pro.knows("aster")
}

test "the legend knows every built-in word, and nothing else" {
  expect Level.legend.vocabulary() == all_words
  expect not is_built_in("zzzzz") and not Level.legend.knows("zzzzz")
}

const rookie_file: Str = embed "words/rookie.txt"
const club_file: Str = embed "words/club.txt"
const pro_file: Str = embed "words/pro.txt"
const legend_file: Str = embed "words/legend.txt"

// The claims take `knows` on trust, so this tries every word at every level.
test "a level knows just the words of its own file and the earlier ones, and says how many" {
  (level, files_known) = each((Level.rookie, 1), (Level.club, 2), (Level.pro, 3), (Level.legend, 4))
  var listed = List<Word>(), known = 0
  for index, file in [rookie_file, club_file, pro_file, legend_file] {
    for text in file.words() {
      entry = Word.of(text) else panic("{text} isn't five letters")
      expect level.knows(entry) == (index < files_known)
      listed.push(entry)
      known += Int(index < files_known)
    }
  }

  expect level.vocabulary_size() == known
  expect all_words == listed
}
