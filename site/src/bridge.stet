// The loose bridge, which players call the dog. It barks when the crank goes fast enough.

// A speed of the crank, in turns a minute.
pub type Speed = Int where it >= 0

pub const least_sensitivity = 1
pub const most_sensitivity = 9
pub type Sensitivity = Int where least_sensitivity <= it <= most_sensitivity

// A buzz begins above `start` and ends below `stop`. Jitter is lost in the gap between them.
pub data Thresholds { start: Speed, stop: Speed } where 0 < stop < start

pub fn thresholds(sensitivity: Sensitivity) -> Thresholds {
  claim result.start - result.stop >= 12

  start = 130 - 10 * sensitivity
  Thresholds { start, stop: start * 7 / 10 }
}

// A tremor can swing the `speed` of the moment across that gap. Tremor aside, the hand has lately
// gone as fast as `reached`, and as slowly as `dropped_to`. If it's steady, its pace lies between.
pub data Motion { speed: Speed, reached: Speed, dropped_to: Speed }

// Crossing a threshold only counts if it's more than a tremor. To end a buzz, the hand has to have
// dropped below the middle of the gap. To begin one, it has to have passed either the middle or its
// `lull`, which is the lowest speed that it has dropped to since the last buzz.
pub fn buzzes(was_buzzing: Bool, lull: Speed, motion: Motion, limits: Thresholds) -> Bool {
  claim if result and not was_buzzing { motion.speed > limits.start }
  claim if was_buzzing and not result { motion.speed < limits.stop }
  claim if motion.speed > limits.start {
    result == (was_buzzing or motion.reached > lull or motion.reached > middle_of(limits))
  }

  claim if 0 < motion.speed < limits.stop {
    result == (was_buzzing and motion.dropped_to >= middle_of(limits))
  }

  // A crank that stands still is never left buzzing.
  claim if motion.speed == 0 { not result }

  middle = limits.stop + (limits.start - limits.stop) / 2
  if was_buzzing {
    motion.speed >= limits.stop or (motion.speed > 0 and motion.dropped_to >= middle)
  } else {
    motion.speed > limits.start and motion.reached > min(lull, middle)
  }
}

pub spec fn middle_of(limits: Thresholds) -> Int { (limits.start + limits.stop) / 2 }

// Once a buzz has begun or ended, no speed within 12 turns a minute of that one can undo it.
pub proof fn jitter_cannot_stutter(
  was: Bool,
  lulls: (Speed, Speed),
  first: Motion,
  later: Motion,
  setting: Sensitivity,
) {
  spec limits = thresholds(setting)
  spec now = buzzes(was, lulls.0, first, limits)
  claim if now != was and first.speed - 12 <= later.speed <= first.speed + 12 {
    buzzes(now, lulls.1, later, limits) == now
  }
}

// Whatever makes the bridge buzz still does when it's more sensitive.
pub proof fn looser_buzzes_sooner(
  was: Bool,
  lull: Speed,
  motion: Motion,
  tight: Sensitivity,
  loose: Sensitivity,
) {
  claim if tight <= loose and buzzes(was, lull, motion, thresholds(tight)) {
    buzzes(was, lull, motion, thresholds(loose))
  }
}
