// The loose bridge, which players call the dog. It barks when the crank goes fast enough.

// A speed of the crank, in turns a minute.
pub type Speed = Int where it >= 0

pub const least_sensitivity = 1
pub const most_sensitivity = 9
pub type Sensitivity = Int where least_sensitivity <= it <= most_sensitivity

// A buzz begins above `start` and ends below `stop`. Jitter is lost in the gap between them.
pub data Thresholds { start: Speed, stop: Speed } where 0 < stop < start

pub fn thresholds(sensitivity: Sensitivity) -> Thresholds {
  claim result.start - result.stop >= 12

  start = 130 - 10 * sensitivity
  Thresholds { start, stop: start * 7 / 10 }
}

pub fn buzzes(was_buzzing: Bool, speed: Speed, limits: Thresholds) -> Bool {
  claim if speed > limits.start { result }
  claim if speed < limits.stop { not result }
  claim if limits.stop <= speed <= limits.start { result == was_buzzing }

  // A crank that stands still is never left buzzing.
  claim if speed == 0 { not result }

  if was_buzzing { speed >= limits.stop } else { speed > limits.start }
}

// Once a buzz has begun or ended, no speed within 12 turns a minute of that one can undo it.
pub proof fn jitter_cannot_stutter(was: Bool, speed: Speed, later: Speed, setting: Sensitivity) {
  spec limits = thresholds(setting)
  spec now = buzzes(was, speed, limits)
  claim if now != was and speed - 12 <= later <= speed + 12 { buzzes(now, later, limits) == now }
}

// Whatever makes the bridge buzz still does when it's more sensitive.
pub proof fn looser_buzzes_sooner(was: Bool, speed: Speed, tight: Sensitivity, loose: Sensitivity) {
  claim if tight <= loose and buzzes(was, speed, thresholds(tight)) {
    buzzes(was, speed, thresholds(loose))
  }
}
