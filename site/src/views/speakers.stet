// How the sounds are synthesized. They go through a port, so that a test can hear them.
import browser
import random

// Web Audio's times are in seconds.
pub port Speakers {
  play_tone(first_pitch: F64, last_pitch: F64, length: F64, volume: F64, delay: F64)
  applaud(volume: F64)

  // Cuts off the sounds that have already begun.
  silence()
}

// A browser allows sound only after a click or a key press, so this waits for the first sound.
var audio: AudioContext? = none

// Every sound goes through this, so that they can all be unplugged at once.
var mixer: GainNode? = none

pub data BrowserSpeakers {}

pub BrowserSpeakers is Speakers {
  fn play_tone(self, first_pitch: F64, last_pitch: F64, length: F64, volume: F64, delay: F64) {
    context = open_audio() else return
    start = context.current_time + delay
    tone = OscillatorNode(context, type: :triangle)
    tone.frequency.set_value_at_time(first_pitch, start)
    tone.frequency.exponential_ramp_to_value_at_time(last_pitch, start + length)
    tone.connect(fading_output(context, start, length, volume))
    tone.start(start)
    tone.stop(start + length)
  }

  // Applause is hiss whose loudness flickers.
  fn applaud(self, volume: F64) {
    context = open_audio() else return
    start = context.current_time
    hiss = AudioBufferSourceNode(context, buffer: crackle(), loop_value: true)
    filter = BiquadFilterNode(context, type: :bandpass, frequency: 1600, q: 0.7)
    hiss.connect(filter)
    filter.connect(fading_output(context, start, 4.0, volume))
    hiss.start(start)
    hiss.stop(start + 4.0)
  }

  fn silence(self) {
    if speakers.mixer.take() is some(unplugged) { unplugged.disconnect() }
  }
}

fn open_audio() -> AudioContext? {
  if @audio is none and window.supports("AudioContext") { @audio = AudioContext() }
  @audio
}

fn open_mixer(context: AudioContext) -> GainNode {
  if @mixer is some(mixer) { return mixer }
  opened = GainNode(context)
  opened.connect(context.destination)
  @mixer = opened
  opened
}

fn crackle() -> AudioBuffer {
  buffer = AudioBuffer(length: 22_050, sample_rate: 22_050)
  var rng = random.new(1), loudness = 0.0, samples = List<F32>()
  for _ in 0..buffer.length {
    loudness = if rng.chance(0.004) { rng.float() } else { loudness * 0.995 }
    samples.push(F32(loudness * (2.0 * rng.float() - 1.0)))
  }

  buffer.copy_to_channel(Float32Array(samples), 0)
  buffer
}

fn fading_output(context: AudioContext, start: F64, length: F64, volume: F64) -> GainNode {
  output = GainNode(context, gain: 0)
  output.gain.set_value_at_time(0, start)
  output.gain.linear_ramp_to_value_at_time(volume, start + length * 0.05)
  output.gain.exponential_ramp_to_value_at_time(0.001, start + length)
  output.connect(open_mixer(context))
  output
}
