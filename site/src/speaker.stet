// The sounds, which are all made of sliding tones and filtered hiss.
import browser
import random
import ./rules/world { Cue }
import ./sounds { Sound }

// A browser allows sound only after a click or a key press, so this is made then.
var speaker: Speaker? = none

data Speaker { context: AudioContext, noise: AudioBuffer }

pub data Synthesizer {}

pub Synthesizer is Sound {
  fn play(self, cue: Cue) { synthesize(cue) }
}

pub action wake() {
  overlap if running

  if @speaker is none and window.supports("AudioContext") { @speaker = Speaker() }
  ready = @speaker else return
  if ready.context.state != :running {
    await ready.context.resume() catch _ {}
  }
}

fn synthesize(cue: Cue) {
  out = @speaker else return
  if out.context.state != :running { return }
  variety = 0.85 + F64(Random.below(30)) / 100.0
  match cue {
    :ruffle => out.hiss(700.0 * variety, 0.16, volume: 0.12)
    :comb => out.hiss(3200.0 * variety, 0.18, volume: 0.05)
    :leap => out.tone(110.0 * variety, 440.0, 0.35, volume: 0.25)
    :landing => out.tone(130.0, 40.0, 0.3, volume: 0.45)
    :splat => out.hiss(420.0 * variety, 0.25, volume: 0.7)
    :wind_up => out.tone(70.0, 260.0, 1.4, volume: 0.3)
    :crack => for i, pitch in [2093.0, 3136.0, 2637.0, 3951.0, 3520.0] {
      out.tone(pitch * variety, pitch * variety, 0.25, volume: 0.05, delay: F64(i) * 0.05)
    }
    :shake => {
      out.hiss(900.0 * variety, 0.14, volume: 0.4)
      out.tone(170.0 * variety, 90.0, 0.12, volume: 0.2)
    }
    :cheer => for i, pitch in [392.0, 523.25, 783.99] {
      out.tone(pitch * 0.9, pitch, 0.35, volume: 0.2, delay: F64(i) * 0.11)
    }
    :spring => for i, pitch in [523.25, 659.25, 783.99, 1046.5, 1318.5] {
      out.tone(pitch, pitch, 1.0, volume: 0.15, delay: F64(i) * 0.16)
    }
  }
}

fn Speaker.new() -> Speaker {
  var rng = random.new(1)
  samples = List.filled_by(16_000, _ => F32(rng.float() * 2.0 - 1.0))
  noise = AudioBuffer(length: samples.size, sample_rate: 44_100)
  noise.copy_to_channel(Float32Array(samples), 0)
  Speaker { context: AudioContext(), noise }
}

fn Speaker.tone(self, from: F64, to: F64, seconds: F64, volume: F64, delay: F64 = 0.0) {
  start = @context.current_time + delay
  source = OscillatorNode(@context, type: :triangle)
  source.frequency.set_value_at_time(from, start)
  source.frequency.exponential_ramp_to_value_at_time(to, start + seconds)
  source.connect(@envelope(start, seconds, volume))
  source.start(start)
  source.stop(start + seconds)
}

fn Speaker.hiss(self, pitch: F64, seconds: F64, volume: F64, delay: F64 = 0.0) {
  start = @context.current_time + delay
  source = AudioBufferSourceNode(@context, buffer: @noise)
  filter = BiquadFilterNode(@context, frequency: pitch, type: :bandpass)
  source.connect(filter)
  filter.connect(@envelope(start, seconds, volume))
  source.start(start)
  source.stop(start + seconds)
}

// A sound swells quickly, so that it doesn't click, and then dies away.
fn Speaker.envelope(self, start: F64, seconds: F64, volume: F64) -> GainNode {
  level = GainNode(@context, gain: 0)
  level.gain.set_value_at_time(0, start)
  level.gain.linear_ramp_to_value_at_time(volume, start + 0.015)
  level.gain.exponential_ramp_to_value_at_time(0.003, start + seconds)
  level.connect(@context.destination)
  level
}
