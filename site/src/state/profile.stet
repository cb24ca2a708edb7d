// What the browser remembers from one visit to the next.
import json { Json }
import storage
import ../rules/dictionary { Level }
import ../rules/highlight
import ../rules/rally { Rally }
import ../rules/rally_text
import ../rules/timing { Pace }

data Profile {
  level: Level = :rookie,
  pace: Pace = :standard,
  wants_hints: Bool = true,
  is_muted: Bool = false,
  beaten: List<Level> = [],
  // This is as `rally_text.write` gives it.
  best_rally: Text = "",
}

Profile is Json

live saved = storage.slot("profile", Profile {})

pub live level = @saved.value.level
pub live pace = @saved.value.pace
pub live wants_hints = @saved.value.wants_hints
pub live is_muted = @saved.value.is_muted
pub live beaten = @saved.value.beaten
pub live best_rally = rally_text.parse(@saved.value.best_rally)
pub live is_unreadable = @saved.is_unreadable

pub fn choose_level(chosen: Level) { @saved.change(it => it.level = chosen) }

pub fn choose_pace(chosen: Pace) { @saved.change(it => it.pace = chosen) }

pub fn set_hints(are_on: Bool) { @saved.change(it => it.wants_hints = are_on) }

pub fn toggle_sound() { @saved.change(it => it.is_muted = not it.is_muted) }

pub fn record_rally(played: Rally) {
  // Reading a long best rally again would cost a frame, and most shots set no record.
  if not highlight.beats(played, @best_rally) { return }

  // Another tab may have just saved a better one.
  @saved.change(it => {
    if highlight.beats(played, rally_text.parse(it.best_rally)) {
      it.best_rally = rally_text.write(played)
    }
  })
}

pub fn record_win(against: Level) {
  @saved.change(it => if not it.beaten.has(against) { it.beaten.push(against) })
}
