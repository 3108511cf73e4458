// The surf and the terns, made from noise and tones as they're needed.
import browser
import random
import storage
import ./roll { Roll }

live setting = storage.slot("breakers-sound", false)

pub live is_on = @setting.value

data Studio { context: AudioContext, noise: AudioBuffer }

// A browser allows sound only after a click or a key press, so this is made for the first swell.
var studio: Studio? = none

// All of one swell's sounds go through this, so that they can be cut off together.
var output: GainNode? = none

pub fn toggle() {
  @setting.set(not @is_on)
  stop()
}

pub fn stop() { Speaker.stop() }

pub fn play_swell(roll: Roll, brings_terns: Bool) {
  stop()
  if not @is_on or not window.supports("AudioContext") { return }
  var surf: List<Burst> = [
    Burst { start: 0.0, rise: 0.6, fall: roll.length(), pitch: 420.0, volume: 0.5 },
  ]

  for found in roll.breakers {
    breaker = found else continue
    surf.push(Burst {
      start: roll.break_time(breaker),
      rise: 0.08,
      fall: 1.3,
      pitch: 2200.0,
      volume: 0.09,
    })

    for unit in 0..breaker.units {
      start = roll.landing_time(breaker) + 0.05 * F64(unit)
      surf.push(Burst { start, rise: 0.004, fall: 0.1, pitch: 900.0, volume: 0.5 })
    }
  }

  var cries = List<F64>()
  if brings_terns {
    cries = [0.0, 0.22, 0.7, 0.86, 1.02, 1.6].map(delay => roll.length() + delay)
  }

  Speaker.play(0.5 + 0.15 * F64(roll.swell.size.lift), surf, cries)
}

// All sound goes through this port, so that a test can listen. `cries` says when each tern calls.
pub port Speaker {
  play(gain: F64, surf: [Burst], cries: [F64])
  stop()
}

pub data WebAudio {}

pub WebAudio is Speaker {
  fn play(self, gain: F64, surf: [Burst], cries: [F64]) {
    current = sound.studio else open_studio()
    sound.studio = current
    out = GainNode(current.context, gain: gain)
    out.connect(current.context.destination)
    sound.output = out
    for burst in surf { play_noise(current, out, burst) }
    for delay in cries { play_cry(current.context, out, delay) }
  }

  fn stop(self) {
    if sound.output is some(node) { node.disconnect() }
    sound.output = none
  }
}

fn open_studio() -> Studio {
  context = AudioContext()
  var rng = random.new(1)
  samples = List.filled_by(88_200, _ => F32(2.0 * rng.float() - 1.0))
  noise = AudioBuffer(length: samples.size, sample_rate: 44_100)
  noise.copy_to_channel(samples, 0)
  Studio { context, noise }
}

// The times are in seconds, and `start` is counted from now.
pub data Burst { start: F64, rise: F64, fall: F64, pitch: F64, volume: F64 }

fn play_noise(from: Studio, out: GainNode, burst: Burst) {
  start = from.context.current_time + burst.start
  source = AudioBufferSourceNode(from.context, buffer: from.noise, loop_value: true)
  filter = BiquadFilterNode(from.context, type: :lowpass, frequency: burst.pitch)
  source.connect(filter)
  filter.connect(envelope(from.context, out, burst))
  source.start(start, burst.start.floor_mod(2.0))
  source.stop(start + burst.rise + burst.fall)
}

// A tern's cry is a short, harsh note that slides down.
fn play_cry(context: AudioContext, out: GainNode, delay: F64) {
  burst = Burst {
    start: delay,
    rise: 0.03,
    fall: 0.22,
    pitch: 2900.0 - 200.0 * delay.floor_mod(1.0),
    volume: 0.07,
  }

  start = context.current_time + delay
  tone = OscillatorNode(context, type: :triangle)
  tone.frequency.set_value_at_time(burst.pitch, start)
  tone.frequency.exponential_ramp_to_value_at_time(0.65 * burst.pitch, start + burst.fall)
  tone.connect(envelope(context, out, burst))
  tone.start(start)
  tone.stop(start + burst.rise + burst.fall)
}

fn envelope(context: AudioContext, out: GainNode, burst: Burst) -> GainNode {
  start = context.current_time + burst.start
  node = GainNode(context, gain: 0)
  node.gain.set_value_at_time(0, start)
  node.gain.linear_ramp_to_value_at_time(burst.volume, start + burst.rise)
  node.gain.exponential_ramp_to_value_at_time(0.001, start + burst.rise + burst.fall)
  node.connect(out)
  node
}
