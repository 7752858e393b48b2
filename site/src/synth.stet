// The instrument's voice: five bowed strings, a loose bridge, a wooden body and a small room.
import math { tau }
import random
import ./bridge { Speed }
import ./keybox { Note }
import ./signal { Echo, Glide, Resonance, Sawtooth, blow_at, decay_at, noise_at }

const open_string_hertz = 392.0

pub type Volume = Int where 0 <= it <= 100

// All that the player is doing to the instrument. The drones are tuned to octaves of `keynote`.
pub data Controls {
  speed: Speed = 0,
  is_buzzing: Bool = false,
  note: Note = 0,
  keynote: Note = 0,
  volume: Volume = 70,
}

// The synthesizer's input is silent but for a short pulse, of one of these heights, at each click.
pub const strong_cue = 1.0
pub const weak_cue = 0.5

pub type Synth {
  rate: F64,
  controls: Controls = Controls {},
  wheel_phase: F64 = 0.0,
  wheel_speed: Glide,
  melody_hertz: Glide,
  drone_hertz: Glide,
  volume: Glide,
  strings: Strings = Strings {},
  dog: Dog,
  body: List<Resonance>,
  room: List<Echo>,
  key_click: Resonance,
  key_blow: F64 = 0.0,
  woodblock: Woodblock = Woodblock {},
  noise: random.Rng = random.new(1),
  noise_height: F64,
}

pub fn Synth.new(rate: F64) -> Synth {
  Synth {
    rate,
    // The wheel has weight, so the drone carries through the lull after each jerk.
    wheel_speed: Glide(0.0, 0.04, 0.12, rate),
    melody_hertz: Glide(open_string_hertz, 0.003, 0.003, rate),
    drone_hertz: Glide(open_string_hertz, 0.03, 0.03, rate),
    volume: Glide(0.0, 0.02, 0.02, rate),
    dog: Dog(rate),
    body: [285.0, 470.0, 1050.0, 2300.0].map(hertz => Resonance(hertz, hertz * 0.35, rate)),
    room: [0.0297, 0.0371, 0.0411, 0.0537].map(seconds => Echo(seconds, rate)),
    key_click: Resonance(900.0, 160.0, rate),
    noise_height: noise_at(rate),
  }
}

pub fn Synth.set(edit self, controls: Controls) {
  if controls.note != @controls.note { @key_blow = blow_at(@rate, 14.0) }
  @controls = controls
}

// The block comes with the input in it.
pub fn Synth.fill(edit self, edit block: [F32]) {
  melody_target = hertz_of(@controls.note)
  drone_target = hertz_of(@controls.keynote)
  volume_target = (F64(@controls.volume) / 100.0).powi(2)
  for edit sample in block {
    dry = @next(@melody_hertz.toward(melody_target), @drone_hertz.toward(drone_target))
    var wet = dry
    for edit echo in @room { wet += 0.07 * echo.next(dry) }

    // This bends loud peaks smoothly, so that none of them clips.
    instrument = wet / (1.0 + wet * wet).sqrt()
    mixed = @woodblock.over(instrument, F64(sample), @rate)
    sample = F32(mixed * @volume.toward(volume_target))
  }
}

fn hertz_of(note: Note) -> F64 { open_string_hertz * (F64(note) / 12.0).exp2() }

fn Synth.next(edit self, melody_hertz: F64, drone_hertz: F64) -> F64 {
  speed = @wheel_speed.toward(F64(@controls.speed))
  @wheel_phase = (@wheel_phase + speed / 60.0 / @rate).floor_mod(1.0)

  // No wheel is quite round, so the loudness and the pitch sway a little with each turn.
  sway = (tau * @wheel_phase).sin()
  bowing = speed / (speed + 12.0) * (1.0 + 0.07 * sway)
  per_hertz = (1.0 + 0.0012 * sway) / @rate

  hiss = @noise_height * (2.0 * @noise.float() - 1.0)
  bowed = bowing * (@strings.next(melody_hertz * per_hertz, drone_hertz * per_hertz) + 0.02 * hiss)
  var sound = 0.25 * bowed
  for edit resonance in @body { sound += 0.6 * resonance.next(bowed) }

  sound += @dog.next(@controls.is_buzzing, @strings.trompette.has_slipped, hiss)
  sound + @key_click.next(replace(edit @key_blow, 0.0))
}

// The strings go by their French names. The two chanterelles play the melody, and the rest drone.
type Strings {
  first_chanterelle: Sawtooth = Sawtooth(0.0),
  second_chanterelle: Sawtooth = Sawtooth(0.1),
  trompette: Sawtooth = Sawtooth(0.3),
  mouche: Sawtooth = Sawtooth(0.6),
  bourdon: Sawtooth = Sawtooth(0.8),
}

fn Strings.next(edit self, melody_step: F64, drone_step: F64) -> F64 {
  // The chanterelles are a hair apart, which makes them shimmer.
  0.38 * @first_chanterelle.next(melody_step)
    + 0.16 * @second_chanterelle.next(melody_step * 1.003)
    + 0.13 * @trompette.next(drone_step / 2.0)
    + 0.1 * @mouche.next(drone_step * 3.0 / 8.0)
    + 0.3 * @bourdon.next(drone_step / 4.001)
}

// While it's loose, the bridge strikes the soundboard once in each swing of the trompette string.
type Dog {
  looseness: Glide,
  strike: F64,
  rattle: F64 = 0.0,
  rattle_decay: F64,
  soundboard: List<Resonance>,
}

fn Dog.new(rate: F64) -> Dog {
  Dog {
    looseness: Glide(0.0, 0.002, 0.012, rate),
    strike: blow_at(rate, 9.0),
    rattle_decay: decay_at(rate, 0.985),
    soundboard: [1250.0, 2600.0, 3900.0].map(hertz => Resonance(hertz, hertz * 0.2, rate)),
  }
}

fn Dog.next(edit self, is_buzzing: Bool, is_struck: Bool, hiss: F64) -> F64 {
  looseness = @looseness.toward(if is_buzzing { 1.0 } else { 0.0 })
  @rattle = if is_struck { looseness } else { @rattle * @rattle_decay }
  blow = (if is_struck { @strike * looseness } else { 0.0 }) + 0.8 * @rattle * hiss

  var sound = 0.0
  for edit resonance in @soundboard { sound += resonance.next(blow) }
  sound
}

// The beat's click. A strong one is louder, higher and longer.
type Woodblock { last_cue: F64 = 0.0, is_strong: Bool = false, level: F64 = 0.0, phase: F64 = 0.0 }

// The instrument makes way for a click, which then stands out even from a buzz, and can't clip.
fn Woodblock.over(edit self, instrument: F64, cue: F64, rate: F64) -> F64 {
  if cue > @last_cue {
    @is_strong = cue > weak_cue
    @level = if @is_strong { 0.95 } else { 0.65 }
    @phase = 0.0
  }

  @last_cue = cue
  if @level < 1e-4 { return instrument }
  (hertz, seconds) = if @is_strong { (2000.0, 0.035) } else { (1600.0, 0.022) }
  @phase += hertz / rate
  @level *= 1.0 - 1.0 / (seconds * rate)
  instrument * (1.0 - @level) + @level * (tau * @phase).sin()
}
