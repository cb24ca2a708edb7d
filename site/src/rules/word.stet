// Five-letter words, and the two ways in which one can be turned into another.

pub const lane_count = 5

// A position in a word, which is also a lane of the court. Lane 0 is on the left of the screen.
pub type Lane = Int where 0 <= it < lane_count

pub type Word = Text where it.size == lane_count

pub fn is_all_letters(word: Word) -> Bool { word.bytes.all(letter => letter is 'a'..='z') }

// The one lane in which two words differ. It's none if they differ in no lane, or in several.
pub fn changed_lane(from: Word, to: Word) -> Lane? {
  claim every lane in 0..lane_count { (result == lane) == differ_only_in(from, to, lane) }

  var changed: Lane? = none
  for lane in 0..lane_count {
    if from[lane] == to[lane] { continue }
    if changed is not none { return none }
    changed = lane
  }

  changed
}

pub spec fn differ_only_in(from: Word, to: Word, lane: Int) -> Bool {
  every other in 0..lane_count { (from[other] != to[other]) == (other == lane) }
}

// Whether `to` has all five letters of `from`, in another order.
pub fn is_anagram(from: Word, to: Word) -> Bool {
  claim result == (from != to and is_permutation(from.bytes, to.bytes))

  from != to and has_letters_of(from, to) and has_letters_of(to, from)
}

fn has_letters_of(word: Word, other: Word) -> Bool {
  other.bytes.all(letter => count_letter(word, letter) == count_letter(other, letter))
}

fn count_letter(word: Word, letter: u8) -> Int {
  claim result == word.bytes.count_of(letter)

  word.bytes.count(other => other == letter)
}

pub fn lanes_between(from: Lane, to: Lane) -> Int { (from - to).abs() }
