// The rally that's being replayed, which goes round and round until something else is shown.
import ../rules/rally { Rally }
import ../rules/rally_text
import ../scene/replay

const exhibition_text = "human-score-store-stare-start-tarts-carts-cards-wards-words"

pub var rally = exhibition()
var time = 0

pub live scene = replay.scene_at(@rally, @time)

pub fn exhibition() -> Rally {
  rally_text.parse(exhibition_text) else panic("the exhibition breaks a rule")
}

pub fn show(take shown: Rally) {
  @rally = shown
  @time = 0
}

pub fn advance(elapsed: Int) { @time = (@time + elapsed) % replay.duration(@rally) }
