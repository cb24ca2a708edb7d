// The built-in words. A person may play any of them, and the computer only those of its level.
//
// Old rallies are judged by these words, so provide for them before adding or removing one.
import ./word { Word, is_all_letters }

// Each level knows its own list of words, and those of the levels before it.
pub table Level | title: Str {
  rookie        | "Rookie"
  club          | "Club"
  pro           | "Pro"
  legend        | "Legend"
}

const rookie_text: Str = embed "words/rookie.txt"
const club_text: Str = embed "words/club.txt"
const pro_text: Str = embed "words/pro.txt"
const legend_text: Str = embed "words/legend.txt"

// Every word, with the first level that knows it. The commonest words come first.
const first_levels = read_lists()

table list_text(level: Level) -> Str {
  :rookie => rookie_text
  :club   => club_text
  :pro    => pro_text
  :legend => legend_text
}

fn read_lists() -> Map<Word, Level> {
  var levels = Map<Word, Level>()
  for level in Level.all {
    for text in list_text(level).words() {
      entry = Word.of(text) else panic("{text} doesn't have five letters")
      if levels.has(entry) { panic("{text} is listed twice") }
      levels[entry] = level
    }
  }

  levels
}

pub type WordList = List<Word> where it.all(is_all_letters)

pub const all_words: WordList = first_levels.keys()

// So no part of a built-in word can be taken for a hint's `?` or a link's `-`.
pub proof fn has_only_letters(entry: Word) {
  require all_words.has(entry)
  claim every lane in 0..5 { entry[lane] is 'a'..='z' }
}

pub fn is_built_in(entry: Word) -> Bool { all_words.has(entry) }

// The lowest level that knows a word, or none if it isn't built in.
pub fn first_level(entry: Word) -> Level? { first_levels.get(entry) }

pub fn Level.knows(self, entry: Word) -> Bool {
  first_level(entry) is some(first) and Int(first) <= Int(self)
}

fn Level.vocabulary(self) -> List<Word> { all_words.filter(entry => @knows(entry)) }

const vocabulary_sizes = Level.all.map(level => level.vocabulary().size)

pub fn Level.vocabulary_size(self) -> Int { vocabulary_sizes[Int(self)] }
