// The sounds of a match, which are all synthesized. Replays are silent, since they never end.
import browser
import random
import ../state/picture
import ../state/profile
import ../state/session

// A browser allows sound only after a click or a key press, so this is made for the first one.
var audio: AudioContext? = none

// This draws nothing, and listens to the match for as long as it's on the page.
pub view Sounds() {
  live shots_struck = picture.scene.shots_struck
  live is_point_over = picture.scene.since_miss > 0.0
  live refused_word = session.fault?.attempt

  task sound_shots {
    restart on @shots_struck

    shot = picture.scene.shot else return

    // The pitch rises from the left lane to the right.
    pitch = 380.0 + 55.0 * F64(shot.lane)
    play_tone(pitch * 2.0, pitch * 0.6, 0.09, 0.5)
    if shot.stroke == :tweener {
      for step, note in [523.0, 659.0, 784.0, 1047.0] {
        play_tone(note, note, 0.3, 0.15, delay: 0.08 * F64(step + 1))
      }
    }
  }

  task sound_refusals {
    restart on @refused_word

    if @refused_word is not none { play_tone(170.0, 120.0, 0.25, 0.35) }
  }

  task sound_applause {
    run while @is_point_over

    applaud(if picture.scene.receiver == :computer { 0.5 } else { 0.18 })
  }
}

fn speakers() -> AudioContext? {
  if profile.is_muted { return none }
  if @audio is none and window.supports("AudioContext") { @audio = AudioContext() }
  @audio
}

// Web Audio's times are in seconds.
fn play_tone(first_pitch: F64, last_pitch: F64, length: F64, volume: F64, delay: F64 = 0.0) {
  context = speakers() else return
  start = context.current_time + delay
  tone = OscillatorNode(context, type: :triangle)
  tone.frequency.set_value_at_time(first_pitch, start)
  tone.frequency.exponential_ramp_to_value_at_time(last_pitch, start + length)
  tone.connect(fading_output(context, start, length, volume))
  tone.start(start)
  tone.stop(start + length)
}

// Applause is hiss whose loudness flickers.
fn applaud(volume: F64) {
  context = speakers() else return
  start = context.current_time
  hiss = AudioBufferSourceNode(context, buffer: crackle(), loop_value: true)
  filter = BiquadFilterNode(context, type: :bandpass, frequency: 1600, q: 0.7)
  hiss.connect(filter)
  filter.connect(fading_output(context, start, 4.0, volume))
  hiss.start(start)
  hiss.stop(start + 4.0)
}

fn crackle() -> AudioBuffer {
  buffer = AudioBuffer(length: 22_050, sample_rate: 22_050)
  var rng = random.new(1), loudness = 0.0, samples = List<F32>()
  for _ in 0..buffer.length {
    loudness = if rng.chance(0.004) { rng.float() } else { loudness * 0.995 }
    samples.push(F32(loudness * (2.0 * rng.float() - 1.0)))
  }

  buffer.copy_to_channel(Float32Array(samples), 0)
  buffer
}

fn fading_output(context: AudioContext, start: F64, length: F64, volume: F64) -> GainNode {
  output = GainNode(context, gain: 0)
  output.gain.set_value_at_time(0, start)
  output.gain.linear_ramp_to_value_at_time(volume, start + length * 0.05)
  output.gain.exponential_ramp_to_value_at_time(0.001, start + length)
  output.connect(context.destination)
  output
}
