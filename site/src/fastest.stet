// The highest tempo at which each pattern has been played six turns in a row in time.
import json { Json }
import ./beat { Tempo }
import ./pattern { Pattern }
import ./timekeeping { Timekeeping, longest_run_in_time }

const run_needed = 6

// The tempos go by their patterns' names.
pub type Fastest { tempos: Map<Text, Tempo> = Map() }
  // A tempo that has been earned never falls, and never goes blank.
  claim every method {
    every pattern: Pattern { (@at(pattern) else 0) >= ((old self).at(pattern) else 0) }
  }

pub Fastest is Json

pub fn Fastest.new() -> Fastest {
  claim every pattern: Pattern { result.at(pattern) is none }

  Fastest {}
}

pub fn Fastest.at(self, pattern: Pattern) -> Tempo? { @tempos.get(pattern.name) }

pub fn Fastest.is_beaten_by(self, timed: Timekeeping) -> Bool {
  timed.longest_streak >= run_needed and timed.tempo > (@at(timed.pattern) else 0)
}

// This takes a whole score, so that a run can't be put down to another pattern or tempo.
pub fn Fastest.record(edit self, timed: Timekeeping) {
  spec before = (old self).at(timed.pattern)
  claim if longest_run_in_time(timed.pattern, timed.tempo, timed.history) >= 6 {
    @at(timed.pattern) is some(now) and now == max(before else 0, timed.tempo)
  } else {
    @at(timed.pattern) == before
  }

  claim every other: Pattern { other == timed.pattern or @at(other) == (old self).at(other) }

  if @is_beaten_by(timed) { @tempos[timed.pattern.name] = timed.tempo }
}
