// Squelches, slaps and rustles, all made on the spot.
import browser
import random
import ./umpire { Call }

pub var is_on = true

// A browser allows sound only after a click, a key press or a finger lifting, so the first of those
// makes this.
var audio: AudioContext? = none

pub fn wake() {
  if @audio is none and window.supports("AudioContext") { @audio = AudioContext() }
}

pub fn toggle() { @is_on = not @is_on }

pub fn play(call: Call) {
  match call {
    :grabbed => glide(260.0, 130.0, 0.09, 0.15)
    :squirted(_) => {
      glide(170.0, 1100.0, 0.17, 0.25)
      hiss(2400.0, 0.2, 0.2)
    }
    :dropped => {
      glide(150.0, 45.0, 0.16, 0.45)
      hiss(1100.0, 0.12, 0.5)
    }
    :caught(_, :mitts) => glide(330.0, 520.0, 0.12, 0.2)
    :caught(_, _) => hiss(4200.0, 0.25, 0.3)
    :sent_back => hiss(600.0, 0.3, 0.25)
    :rinsed => hiss(6000.0, 0.3, 0.06)
    :cradled | :dangled => {}
  }
}

pub fn chime() {
  for step, pitch in [659.3, 784.0, 1046.5] {
    glide(pitch, pitch, 0.4, 0.1, delay: 0.15 + F64(step) * 0.09)
  }
}

fn speakers() -> AudioContext? {
  if @is_on { @audio } else { none }
}

// A tone that slides from one pitch to another.
fn glide(from: F64, to: F64, seconds: F64, loudness: F64, delay: F64 = 0.0) {
  context = speakers() else return
  start = context.current_time + delay
  tone = OscillatorNode(context, type: :sine)
  tone.frequency.set_value_at_time(from, start)
  tone.frequency.exponential_ramp_to_value_at_time(to, start + seconds)
  tone.connect(fade(context, start, seconds, loudness))
  tone.start(start)
  tone.stop(start + seconds)
}

// A burst of noise round one pitch.
fn hiss(pitch: F64, seconds: F64, loudness: F64) {
  context = speakers() else return
  samples = (context.sample_rate * seconds).to_int_clamped(1, 100_000)
  buffer = context.create_buffer(1, samples, context.sample_rate)
  var rng = random.new(Random.below(1000))
  buffer.copy_to_channel(List.filled_by(samples, _ => F32(rng.float() * 2.0 - 1.0)), 0)
  noise = AudioBufferSourceNode(context, buffer: buffer)
  filter = BiquadFilterNode(context, type: :bandpass, frequency: pitch)
  noise.connect(filter)
  filter.connect(fade(context, context.current_time, seconds, loudness))
  noise.start()
}

fn fade(context: AudioContext, start: F64, seconds: F64, loudness: F64) -> GainNode {
  volume = GainNode(context)
  volume.gain.set_value_at_time(loudness, start)
  volume.gain.exponential_ramp_to_value_at_time(0.005, start + seconds)
  volume.connect(context.destination)
  volume
}
