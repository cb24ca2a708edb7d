// The rally that's being replayed, which goes round and round until something else is shown.
import ../rules/dictionary { Level }
import ../rules/rally { Rally }
import ../rules/rally_text
import ../scene/replay
import ./profile

const exhibition_text = "human-score-store-stare-start-tarts-carts-cards-wards-words"

pub var rally = exhibition()
var time = 0

// The level whose court it's shown on, or none to follow the lobby's choice.
var fixed_level: Level? = none

pub live level = @fixed_level else profile.level
pub live scene = replay.scene_at(@rally, @time)

pub fn exhibition() -> Rally {
  rally_text.parse(exhibition_text) else panic("the exhibition breaks a rule")
}

pub fn show(take shown: Rally, court: Level? = none) {
  @rally = shown
  @fixed_level = court
  @time = 0
}

pub fn advance(elapsed: Int) { @time = (@time + elapsed) % replay.duration(@rally) }
