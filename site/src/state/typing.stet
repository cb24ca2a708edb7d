// The word that the person is typing, and the last one that was refused.
import ../rules/commentary
import ../rules/rally { Refusal }
import ../rules/word { Word }
import ./match_play { NotOffered }
import ./session

// A turn's refused words are numbered from 1, and `age` is how long ago this one was typed.
pub data RefusedWord { number: Int, attempt: Word, message: Text, age: Int = 0 }

pub var typed = ""
pub var refused: RefusedWord? = none

// The fifth letter plays the word, since every moment counts.
pub fn type_letter(letter: Str) {
  if not session.accepts_letters { return }
  @typed.add(letter)
  if Word.of(copy @typed) is some(attempt) { play(attempt) }
}

pub fn erase_letter() { @typed.truncate(max(@typed.size - 1, 0)) }

pub fn play(attempt: Word) {
  number = (@refused?.number else 0) + 1
  clear()
  if try_playing(attempt) is some(message) { @refused = RefusedWord { number, attempt, message } }
}

// Gives the reason, if the word is refused.
fn try_playing(attempt: Word) -> Text? {
  session.play_word(attempt) catch reason {
    return match reason {
      Refusal(refusal) => commentary.explain_refusal(refusal, attempt)
      NotOffered(_) => "{attempt.upper_ascii()} isn't one of your three serves."
    }
  }

  none
}

// Nothing is left over once the person's turn has ended.
pub fn advance(elapsed: Size) {
  if edit @refused is some(latest) { latest.age += elapsed }
  if not session.accepts_letters { clear() }
}

pub fn clear() {
  @typed = ""
  @refused = none
}
