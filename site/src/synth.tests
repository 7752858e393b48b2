const rate = 48_000.0

// Plays on with these controls, at the synthesizer's own rate. It returns the `seconds` that come
// `after` it has played that long, and a click's `cue` is given as they start.
fn Synth.record(
  edit self,
  controls: Controls,
  seconds: F64,
  after: F64 = 0.0,
  cue: F64 = 0.0,
) -> List<F32> {
  start = (after * @rate).to_int_clamped(low: 0)
  size = (seconds * @rate).to_int_clamped(low: 0)
  var block = List.filled_by(start + size, i => {
    F32(if 0.0 <= F64(i - start) < 0.002 * @rate { cue } else { 0.0 })
  })

  @set(controls)
  @fill(edit block)
  block[start..]
}

// A tenth of a second of a new synthesizer, once it has settled.
fn sound_of(controls: Controls) -> List<F32> {
  var synth = Synth(rate)
  synth.record(controls, 0.1, after: 0.3)
}

// The first 30 ms after a cue, likewise.
fn click_over(controls: Controls, cue: F64) -> List<F32> {
  var synth = Synth(rate)
  synth.record(controls, 0.03, after: 0.4, cue: cue)
}

fn loudness(samples: [F32]) -> F64 {
  (samples.sum(sample => F64(sample) * F64(sample)) / F64(samples.size)).sqrt()
}

// The amplitude of one frequency in a sound.
fn strength(samples: [F32], hertz: F64) -> F64 {
  var sines = 0.0, cosines = 0.0
  for i, sample in samples {
    angle = tau * hertz * F64(i) / rate
    sines += F64(sample) * angle.sin()
    cosines += F64(sample) * angle.cos()
  }

  2.0 * sines.hypot(cosines) / F64(samples.size)
}

test "it's silent until the wheel turns, and dies away when the wheel stops" {
  var synth = Synth(rate)
  expect loudness(synth.record(Controls {}, 0.1, after: 0.3)) == 0.0
  expect loudness(synth.record(Controls { speed: 40 }, 0.1, after: 0.3)) > 0.05
  expect loudness(synth.record(Controls {}, 0.1, after: 1.1)) < 0.001
}

test "a key sounds its own pitch, and not its neighbors'" {
  (note, hertz) = each((2, 440.0), (9, 659.26), (14, 880.0))
  sound = sound_of(Controls { speed: 40, note })
  expect strength(sound, hertz) > 4.0 * strength(sound, hertz * each(0.944, 1.059))
}

test "the drones follow the keynote" {
  in_g = sound_of(Controls { speed: 40 })
  in_a = sound_of(Controls { speed: 40, keynote: 2 })
  expect strength(in_g, 196.0) > 4.0 * strength(in_a, 196.0)
  expect strength(in_a, 220.0) > 4.0 * strength(in_g, 220.0)
}

test "a buzz is louder and far brighter than the drone, and stops promptly" {
  var synth = Synth(rate)
  plain = synth.record(Controls { speed: 60 }, 0.1, after: 0.3)
  buzz = synth.record(Controls { speed: 60, is_buzzing: true }, 0.1)
  after = synth.record(Controls { speed: 60 }, 0.1, after: 0.1)
  overtone = 13.0 * 196.0
  expect loudness(buzz) > 1.3 * loudness(plain)
  expect strength(buzz, overtone) > 5.0 * max(strength(plain, overtone), strength(after, overtone))
}

test "the loudest playing doesn't clip, and a volume of 0 is silent" {
  wild = Controls { speed: 5000, is_buzzing: true, note: 14, volume: 100 }
  expect sound_of(wild).all(sample => sample.abs() < 1.0)
  expect loudness(sound_of(Controls { ..wild, volume: 0 })) == 0.0
}

test "a click sounds with the wheel at rest, and a strong one is louder" {
  (weak, strong) = (click_over(Controls {}, weak_cue), click_over(Controls {}, strong_cue))
  expect loudness(weak) > 0.1 and loudness(strong) > 1.5 * loudness(weak)
}

test "a click stands out from any note, even in a buzz" {
  controls = Controls { speed: 120, is_buzzing: true, note: each(0..=14), keynote: each(0, 2, 5) }
  (cue, hertz) = each((weak_cue, 1600.0), (strong_cue, 2000.0))
  (click, plain) = (click_over(controls, cue), click_over(controls, 0.0))
  expect strength(click, hertz) > 4.0 * strength(plain, hertz)
  expect loudness(click) > loudness(plain)
}

test "clicks follow the volume, and don't clip" {
  wild = Controls { speed: 5000, is_buzzing: true, note: 14, volume: 100 }
  expect click_over(wild, strong_cue).all(sample => sample.abs() < 1.0)
  full = loudness(click_over(Controls { volume: 100 }, strong_cue))
  expect loudness(click_over(Controls { volume: 50 }, strong_cue)).is_near(full / 4.0, 0.001)
  expect loudness(click_over(Controls { volume: 0 }, strong_cue)) == 0.0
}

// The mean square of what lies between two frequencies. This filter shares no code with the synth.
fn power_between(samples: [F32], low: F64, high: F64, per_second: F64) -> F64 {
  var signal = samples.map(sample => F64(sample))

  // Each edge is a Butterworth filter of the fourth order, in two stages.
  for (hertz, is_upper) in [(low, false), (high, true)] {
    for damping in [0.7654, 1.8478] {
      gain = (tau / 2.0 * hertz / per_second).tan()
      var first = 0.0, second = 0.0
      for edit value in signal {
        above = (value - (damping + gain) * first - second) / (1.0 + gain * (damping + gain))
        around = gain * above + first
        below = gain * around + second
        first = around + gain * above
        second = below + gain * around
        value = if is_upper { below } else { above }
      }
    }
  }

  signal.sum(value => value * value) / F64(signal.size)
}

fn decibels(ratio: F64) -> F64 { 10.0 * ratio.log10() }

// At 70 turns a minute: how many times as loud a buzz makes the sound, and the power that it adds
// from 1 to 5 kHz.
fn buzz_at(per_second: F64) -> (F64, F64) {
  [plain, buzz] = [false, true].map(is_buzzing => {
    var synth = Synth(per_second)
    _ = synth.record(Controls { speed: 100, keynote: 2, is_buzzing }, 0.1)
    synth.record(Controls { speed: 70, keynote: 2, is_buzzing }, 0.86, after: 0.2)
  }) else panic("there are two sounds")

  added = power_between(buzz, 1000.0, 5000.0, per_second)
    - power_between(plain, 1000.0, 5000.0, per_second)
  (loudness(buzz) / loudness(plain), added)
}

test "a buzz is as loud and as bright at any sample rate" {
  (louder, added) = buzz_at(each(22_050.0, 44_100.0, 48_000.0, 96_000.0, 192_000.0))
  expect 1.3 <= louder <= 1.5
  expect decibels(added / buzz_at(rate).1).abs() <= 1.5
}

// Each thing that the instrument can do, in turn: a key's knock, the drone, a buzz
// and a click. This gives the level of each in decibels, in four bands from 100 Hz to 5 kHz.
fn levels_at(per_second: F64, controls: Controls) -> List<F64> {
  var synth = Synth(per_second)
  resting = Controls { ..controls, speed: 0, note: 0 }
  _ = synth.record(resting, 0.1)
  knock = synth.record(Controls { ..resting, note: 1 }, 0.05)
  drone = synth.record(controls, 0.3)
  buzz = synth.record(Controls { ..controls, is_buzzing: true }, 0.3)
  click = synth.record(controls, 0.05, cue: strong_cue)
  [knock, drone, buzz, click].flat_map(sound => {
    [(100.0, 500.0), (500.0, 1000.0), (1000.0, 2500.0), (2500.0, 5000.0)].map(((low, high)) => {
      decibels(power_between(sound, low, high, per_second))
    })
  })
}

type SampleRate = Int where 22_050 <= it <= 192_000
type PlayingSpeed = Int where 10 <= it <= 200

test "whatever is played, each band of it is as loud at any sample rate as at 48 kHz" (
  per_second: SampleRate,
  speed: PlayingSpeed,
  note: Note,
  keynote: Note,
) {
  controls = Controls { speed, note, keynote }
  usual = levels_at(rate, controls)
  for i, level in levels_at(F64(per_second), controls) { expect level.is_near(usual[i], 1.5) }
}

test "at 48 kHz, those levels are the ones that it was voiced with" {
  levels = levels_at(rate, Controls { speed: 70, note: 9, keynote: 2 })
  expect levels.chunks(4).map(bands => bands.map(level => level.to_fixed(1)).join(" ")) == [
    "-53.5 -39.6 -41.2 -53.1",
    "-29.4 -31.1 -30.0 -35.3",
    "-29.4 -27.8 -26.6 -24.4",
    "-35.0 -34.2 -15.1 -22.8",
  ]
}
