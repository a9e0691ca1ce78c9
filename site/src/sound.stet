// The game's sounds, which are all made on the spot.
import browser
import random
import storage
import ./aiming
import ./play

live muted = storage.slot("muted", false)
pub live is_on = not @muted.value

pub fn toggle() { @muted.set(@is_on) }

// A browser allows sound only after a click or a key press, so this is made for the first sound.
var audio: AudioContext? = none

fn speakers() -> AudioContext? {
  if not @is_on or play.is_demo { return none }
  if @audio is none and window.supports("AudioContext") { @audio = AudioContext() }
  @audio
}

task hear_the_fan {
  run while play.is_fanning

  whoosh(F64(aiming.own_sweep.power))
}

live oranges_sales = play.score.orange
live blues_sales = play.score.blue

task hear_oranges_sales {
  restart on @oranges_sales

  if @oranges_sales > 0 { strike(523.25 * pentatonic[@oranges_sales % 5], 0.16) }
}

task hear_blues_sales {
  restart on @blues_sales

  if @blues_sales > 0 { strike(130.81 * pentatonic[@blues_sales % 5], 0.12) }
}

// A run up the scale for a win or a day of a match, and otherwise down it.
task hear_closing_time {
  run while play.is_closed

  is_cheerful = play.is_match or play.score.leader() == :orange
  for i, ratio in pentatonic {
    beat = if is_cheerful { i } else { pentatonic.size - 1 - i }
    strike(392.0 * ratio, 0.16, delay: 0.6 + 0.13 * F64(beat))
  }
}

// Any run of sales makes a tune on this scale.
const pentatonic = [1.0, 1.125, 1.25, 1.5, 1.667]

// A short wooden note, like a balafon's.
fn strike(frequency: F64, loudness: F64, delay: F64 = 0.0) {
  context = speakers() else return
  start = context.current_time + delay
  tone = OscillatorNode(context, frequency: frequency, type: :triangle)
  tone.connect(swell(context, loudness, start, start + 0.005, start + 0.4))
  tone.start(start)
  tone.stop(start + 0.4)
}

// A second of filtered noise, which is brighter for a harder sweep.
fn whoosh(power: F64) {
  context = speakers() else return
  var rng = random.new(0)
  noise = AudioBuffer(length: 22_050, sample_rate: 22_050)
  noise.copy_to_channel(List.filled_by(22_050, _ => F32(2.0 * rng.float() - 1.0)), 0)
  source = AudioBufferSourceNode(context, buffer: noise)
  filter = BiquadFilterNode(context, frequency: 250.0 + 7.0 * power, type: :bandpass)
  now = context.current_time
  source.connect(filter)
  filter.connect(swell(context, 0.35, now, now + 0.25, now + 1.0))
  source.start()
}

// A way to the speakers whose volume rises to `loudness` at `peak`, and has died away by `end`.
fn swell(context: AudioContext, loudness: F64, start: F64, peak: F64, end: F64) -> GainNode {
  volume = GainNode(context)
  volume.gain.set_value_at_time(0.0, start)
  volume.gain.linear_ramp_to_value_at_time(loudness, peak)
  volume.gain.exponential_ramp_to_value_at_time(0.001, end)
  volume.connect(context.destination)
  volume
}
