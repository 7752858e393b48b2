// Small parts from which sound is built, one sample at a time. `rate` is samples a second.
import math { pi, tau }

// The instrument was voiced at this rate. These three give the same sound at any other.
const voiced_rate = 48_000.0

// A blow lasts one sample, so a shorter sample has to be that much higher.
pub fn blow_at(rate: F64, height: F64) -> F64 { height * (rate / voiced_rate) }

// White noise spreads its power up to half the rate, so a higher rate leaves less of it to hear.
pub fn noise_at(rate: F64) -> F64 { (rate / voiced_rate).sqrt() }

// The share of a fading value that's kept from one sample to the next.
pub fn decay_at(rate: F64, share: F64) -> F64 { share.pow(voiced_rate / rate) }

// A bowed string sticks to the wheel and slips back, which makes a sawtooth wave.
pub type Sawtooth { phase: F64, pub readonly has_slipped: Bool = false }

pub fn Sawtooth.new(phase: F64) -> Sawtooth { Sawtooth { phase } }

// `step` is the frequency over the rate.
pub fn Sawtooth.next(edit self, step: F64) -> F64 {
  @phase += step
  @has_slipped = @phase >= 1.0
  if @has_slipped { @phase -= 1.0 }

  // The jump is rounded off over a sample on each side, since a sharp one would whistle.
  after = max(1.0 - @phase / step, 0.0)
  before = max(1.0 - (1.0 - @phase) / step, 0.0)
  2.0 * @phase - 1.0 + after * after - before * before
}

// Rings at one frequency, as a piece of wood does, and passes that frequency at full strength.
pub type Resonance {
  feedback: F64,
  damping: F64,
  inputs: (F64, F64) = (0.0, 0.0),
  outputs: (F64, F64) = (0.0, 0.0),
}

pub fn Resonance.new(hertz: F64, width: F64, rate: F64) -> Resonance {
  decay = (-pi * width / rate).exp()
  Resonance { feedback: 2.0 * decay * (tau * hertz / rate).cos(), damping: decay * decay }
}

pub fn Resonance.next(edit self, input: F64) -> F64 {
  push = (input - @inputs.1) * (1.0 - @damping) / 2.0
  output = flush(push + @feedback * @outputs.0 - @damping * @outputs.1)
  @inputs = (input, @inputs.0)
  @outputs = (output, @outputs.0)
  output
}

// Eases a control toward its target, since a sudden change would click.
pub type Glide { pub readonly value: F64, rise: F64, fall: F64 }

pub fn Glide.new(value: F64, rise_seconds: F64, fall_seconds: F64, rate: F64) -> Glide {
  Glide { value, rise: 1.0 / (rise_seconds * rate), fall: 1.0 / (fall_seconds * rate) }
}

pub fn Glide.toward(edit self, target: F64) -> F64 {
  @value = flush(@value + (target - @value) * (if target > @value { @rise } else { @fall }))
  @value
}

// An echo that repeats, duller each time. A few of different lengths sound like a room.
pub type Echo { samples: List<F64>, dulling: F64, at: Int = 0, dulled: F64 = 0.0 }

pub fn Echo.new(seconds: F64, rate: F64) -> Echo {
  samples = List.filled((seconds * rate).to_int_clamped(low: 1), 0.0)
  Echo { samples, dulling: 1.0 - decay_at(rate, 0.6) }
}

pub fn Echo.next(edit self, input: F64) -> F64 {
  output = @samples[@at]
  @dulled = flush(@dulled + (output - @dulled) * @dulling)
  @samples[@at] = input + @dulled * 0.6
  @at = (@at + 1) % @samples.size
  output
}

// A sound that dies away would otherwise sink into denormal numbers, which are slow to work with.
fn flush(value: F64) -> F64 {
  if value.abs() < 1e-12 { 0.0 } else { value }
}
