// The page's sounds are all made here, with Web Audio.
import browser
import random

// `loudness` is from 0 to 1, and `beats` is how many times a second a blade chops the air.
pub table Hum | loudness: F64 | beats: F64 | pitch: F64 {
  silent      | 0.0           | 3.0        | 200.0
  turning     | 0.12          | 5.0        | 300.0
  blowing     | 0.3           | 12.0       | 750.0
}

pub port Speaker {
  hum(level: Hum)

  // A note begins at once, since one that was booked ahead would play even after a mute.
  ring(frequency: F64, loudness: F64)
}

// The fan is noise, which is muffled by a filter and chopped by a slow oscillator.
type Engine {
  context: AudioContext,
  filter: BiquadFilterNode,
  blades: OscillatorNode,
  volume: GainNode,
}

fn Engine.new() -> Engine {
  context = AudioContext()
  var rng = random.new(1)
  noise = AudioBuffer(length: 88_200, sample_rate: 44_100)
  noise.copy_to_channel(List.filled_by(88_200, _ => F32(2.0 * rng.float() - 1.0)), 0)
  source = AudioBufferSourceNode(context, buffer: noise, loop_value: true)
  filter = BiquadFilterNode(context, frequency: Hum.silent.pitch, type: :lowpass)
  blades = OscillatorNode(context, frequency: Hum.silent.beats)
  (chop, depth) = (GainNode(context, gain: 0.65), GainNode(context, gain: 0.35))
  volume = GainNode(context, gain: 0)
  source.connect(filter)
  filter.connect(chop)
  blades.connect(depth)
  depth.connect(chop.gain)
  chop.connect(volume)
  volume.connect(context.destination)
  source.start()
  blades.start()
  Engine { context, filter, blades, volume }
}

// A browser allows sound only after a click or a key press, so the engine is made for the first
// hum.
var running: Engine? = none

fn start_engine() {
  if @running is none and window.supports("AudioContext") { @running = Engine() }
}

pub data WebSpeaker {}

pub WebSpeaker is Speaker {
  fn hum(self, level: Hum) {
    if level != :silent { start_engine() }
    engine = speaker.running else return
    now = engine.context.current_time
    engine.volume.gain.set_target_at_time(level.loudness, now, 0.12)
    engine.blades.frequency.set_target_at_time(level.beats, now, 0.2)
    engine.filter.frequency.set_target_at_time(level.pitch, now, 0.15)
  }

  fn ring(self, frequency: F64, loudness: F64) {
    engine = speaker.running else return
    start = engine.context.current_time
    tone = OscillatorNode(engine.context, frequency: frequency)
    volume = GainNode(engine.context, gain: 0)
    volume.gain.set_target_at_time(loudness, start, 0.004)
    volume.gain.set_target_at_time(0, start + 0.02, 0.2)
    tone.connect(volume)
    volume.connect(engine.context.destination)
    tone.start(start)
    tone.stop(start + 1.5)
  }
}
