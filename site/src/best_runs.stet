// The most turns in a row that have counted at each pattern.
import json { Json }
import ./pattern { Pattern }
import ./practice { Practice, longest_run_in }

// The runs go by their patterns' names.
pub type BestRuns { turns: Map<Text, Int> = Map() }
  // A best run never falls.
  claim every method {
    every pattern: Pattern { @at(pattern) >= (old self).at(pattern) }
  }

pub BestRuns is Json

pub fn BestRuns.new() -> BestRuns {
  claim every pattern: Pattern { result.at(pattern) == 0 }

  BestRuns {}
}

pub fn BestRuns.at(self, pattern: Pattern) -> Int { @turns.get(pattern.name) else 0 }

// This takes a whole practice, so that a run can't be made up, or put down to another pattern.
pub fn BestRuns.record(edit self, practice: Practice) {
  spec run = longest_run_in(practice.pattern, practice.history)
  claim @at(practice.pattern) == max((old self).at(practice.pattern), run)
  claim every other: Pattern {
    other == practice.pattern or @at(other) == (old self).at(other)
  }

  @turns[practice.pattern.name] = max(practice.longest_run, @at(practice.pattern))
}
