// Makes the cave's noises, from plain tones and filtered hiss.
import browser
import storage
import ./cues { Sound }
import ./paint/space
import ./session

live choice = storage.slot("salt-cave-sound", true)
pub live is_on = @choice.value

var audio: AudioContext? = none

pub fn toggle() { @choice.set(not @is_on) }

// A browser allows sound only after a click or a key press, so those call this.
pub fn wake() {
  if @is_on and @audio is none and window.supports("AudioContext") { @audio = AudioContext() }
}

task follow_the_game {
  loop {
    heard = session.playhead
    await until session.playhead != heard
    if not session.playhead.has_moved_on_from(heard) or not @is_on { continue }
    context = @audio else continue
    playback = session.playback else continue
    for (sound, delay) in cues.for_turn(playback) {
      play(context, sound, context.current_time + delay)
    }
  }
}

fn play(context: AudioContext, sound: Sound, at: F64) {
  match sound {
    :footstep => tone(context, at, 0.14, 0.2, [90.0, 45.0], :sine)
    :scrape => hiss(context, at, 0.16, 0.12, 2400.0)
    :chime(salt) => for note in 0..=salt / 3 {
      pitch = [660.0, 880.0, 1320.0][note]
      tone(context, at + F64(note) * 0.07, 0.5, 0.06, [pitch], :triangle)
    }
    :crack => for delay in [0.0, 0.07, 0.2] { hiss(context, at + delay, 0.07, 0.22, 5000.0) }
    :trumpet => tone(context, at, 0.8, 0.07, [330.0, 560.0, 520.0, 590.0, 400.0], :sawtooth)
    :rumble => hiss(context, at, 1.8, 0.9, 240.0)
  }
}

// It slides evenly through `pitches`.
fn tone(
  context: AudioContext,
  at: F64,
  length: F64,
  volume: F64,
  pitches: [F64],
  wave: OscillatorType,
) {
  source = OscillatorNode(context, type: wave)
  source.frequency.set_value_at_time(pitches[0], at)
  for i in 1..pitches.size {
    source.frequency.linear_ramp_to_value_at_time(
      pitches[i],
      at + length * F64(i) / F64(pitches.size),
    )
  }

  source.connect(fading(context, at, length, volume))
  source.start(at)
  source.stop(at + length)
}

// Nothing in it is much higher than `brightness`.
fn hiss(context: AudioContext, at: F64, length: F64, volume: F64, brightness: F64) {
  rate = 22_050
  count = (length * F64(rate)).to_int_clamped(1, 2 * rate)
  buffer = context.create_buffer(1, count, rate)
  buffer.copy_to_channel(List.filled_by(count, i => F32(space.jitter(i, 0, 1.0))), 0)
  source = AudioBufferSourceNode(context, buffer: buffer)
  filter = BiquadFilterNode(context, frequency: brightness)
  source.connect(filter)
  filter.connect(fading(context, at, length, volume))
  source.start(at)
}

fn fading(context: AudioContext, at: F64, length: F64, volume: F64) -> GainNode {
  node = GainNode(context, gain: 0)
  node.gain.set_value_at_time(0, at)
  node.gain.linear_ramp_to_value_at_time(volume, at + 0.01)
  node.gain.exponential_ramp_to_value_at_time(0.001, at + length)
  node.connect(context.destination)
  node
}
