// What the browser remembers from one visit to the next.
import json { Json }
import storage
import ../rules/dictionary { Level }
import ../rules/timing { Pace }

data Profile { level: Level = :rookie, pace: Pace = :standard }
Profile is Json

live saved = storage.slot("profile", Profile {})

pub live level = @saved.value.level
pub live pace = @saved.value.pace

pub fn choose_level(chosen: Level) { @saved.change(it => it.level = chosen) }

pub fn choose_pace(chosen: Pace) { @saved.change(it => it.pace = chosen) }
