// The highest tempo at which each pattern has been played in time on six successive strong clicks.
import json { Json }
import ./beat { Tempo }
import ./pattern { Pattern }
import ./timekeeping { Timekeeping, fastest_earned }

// The tempos go by their patterns' names.
pub type Fastest { tempos: Map<Text, Tempo> = Map() }
  // A tempo that has been earned never falls, and never goes blank.
  claim every method {
    every pattern: Pattern { (@at(pattern) else 0) >= ((old self).at(pattern) else 0) }
  }

pub Fastest is Json

pub fn Fastest.new() -> Fastest {
  claim every pattern: Pattern { result.at(pattern) is none }

  Fastest {}
}

pub fn Fastest.at(self, pattern: Pattern) -> Tempo? { @tempos.get(pattern.name) }

pub fn Fastest.is_beaten_by(self, timed: Timekeeping) -> Bool {
  (timed.fastest else 0) > (@at(timed.pattern) else 0)
}

// This takes a whole score, so that a run can't be put down to another pattern or tempo.
pub fn Fastest.record(edit self, timed: Timekeeping) {
  spec before = (old self).at(timed.pattern)
  spec earned = fastest_earned(timed.pattern, timed.history)
  claim (@at(timed.pattern) else 0) == max(before else 0, earned)
  claim every other: Pattern { other == timed.pattern or @at(other) == (old self).at(other) }

  if @is_beaten_by(timed) and timed.fastest is some(tempo) { @tempos[timed.pattern.name] = tempo }
}
