// The sounds of a match or a round. Replays are silent, since they never end.
import ../state/picture
import ../state/profile
import ../state/typing
import ./speakers { Speakers }

// This draws nothing, and listens to the play for as long as it's on the page.
pub view Sounds() {
  live shots_struck = picture.scene.shots_struck
  live is_point_over = picture.scene.since_miss > 0.0
  live refusal_number = typing.refused?.number

  task sound_shots {
    restart on @shots_struck

    shot = picture.scene.shot else return

    // The pitch rises from the left lane to the right.
    pitch = 380.0 + 55.0 * F64(shot.lane)
    play_tone(pitch * 2.0, pitch * 0.6, 0.09, 0.5)
    if shot.stroke == :tweener {
      for step, note in [523.0, 659.0, 784.0, 1047.0] {
        play_tone(note, note, 0.3, 0.15, delay: 0.08 * F64(step + 1))
      }
    }
  }

  task sound_refusals {
    restart on @refusal_number

    if @refusal_number is not none { play_tone(170.0, 120.0, 0.25, 0.35) }
  }

  task sound_applause {
    run while @is_point_over

    applaud(if picture.scene.receiver == :computer { 0.5 } else { 0.18 })
  }
}

task keep_silent {
  run while profile.is_muted

  Speakers.silence()
}

fn play_tone(first_pitch: F64, last_pitch: F64, length: F64, volume: F64, delay: F64 = 0.0) {
  if not profile.is_muted {
    Speakers.play_tone(first_pitch, last_pitch, length, volume, delay)
  }
}

fn applaud(volume: F64) {
  if not profile.is_muted { Speakers.applaud(volume) }
}
