// The score of one spell of practice at one pattern.
import ./beat { Beat, Timing }
import ./pattern { Pattern, Verdict }
import ./timekeeping { Played, Timekeeping, is_in_time }
import ./turns { Turn }

pub const attempts_kept = 6

// An attempt is a whole turn. They're numbered from 1. One that counts has a timing, if the
// practice keeps time.
pub data Attempt { key number: Int, turn: Turn, verdict: Verdict, timing: Timing? = none }

pub type Practice {
  pub readonly pattern: Pattern,
  pub readonly attempted: Int = 0,
  pub readonly counted: Int = 0,
  pub readonly run: Int = 0,
  pub readonly longest_run: Int = 0,
  pub readonly recent: List<Attempt> = [],
  // This is none unless the player is keeping time.
  pub readonly timekeeping: Timekeeping? = none,
  // Every turn that has been recorded, whole or not, from the oldest.
  pub readonly history: ProofOnly<List<Turn>> = proof_only([]),
}
  claim 0 <= @run <= @longest_run <= @counted <= @attempted
  // The score comes from those turns, and from nothing else.
  claim @attempted == whole_turns(@history).size
  claim @counted == @history.count(turn => @pattern.is_played_in(turn))
  claim @run == latest_run(@pattern, @history)
  claim @longest_run == longest_run_in(@pattern, @history)
  // The recent turns are the last six whole ones, each with the marks that it was judged on.
  claim @recent.size == min(@attempted, 6)
  claim every i, attempt in @recent {
    attempt.number == @attempted - @recent.size + i + 1
      and whole_turns(@history).get(attempt.number - 1) == attempt.turn
      and attempt.verdict == @pattern.judge(attempt.turn)
  }
  // The score for timing is of the same turns.
  claim if @timekeeping is some(timed) {
    timed.pattern == @pattern and timed.history.map(played => played.turn) == @history
  }
  // Nothing rewrites the past, and a verdict stays as it was given for as long as it's shown.
  claim every method { @carries_on(old self) }

pub spec fn Practice.carries_on(self, earlier: Practice) -> Bool {
  @pattern == earlier.pattern
    and (@timekeeping is none) == (earlier.timekeeping is none)
    and earlier.history.is_prefix_of(@history)
    and every was in earlier.recent {
      every now in @recent { now.number != was.number or now == was }
    }
}

pub proof fn carries_on_twice(first: Practice, second: Practice, third: Practice) {
  require second.carries_on(first) and third.carries_on(second)
  require first.attempted <= second.attempted <= third.attempted
  claim third.carries_on(first)

  // A turn that's recent in the first and the third is recent in the second too.
  prove every was in first.recent {
    every now in third.recent {
      now.number != was.number
        or second.recent.get(was.number - 1 - second.attempted + second.recent.size) == was
    }
  }
}

spec fn whole_turns(turns: [Turn]) -> [Turn] { turns.filter(turn => turn.is_whole) }

// How many turns in a row have counted, up to the last of these.
spec fn latest_run(pattern: Pattern, turns: [Turn]) -> Int {
  last = turns.last() else return 0
  if pattern.is_played_in(last) { latest_run(pattern, turns[..turns.size - 1]) + 1 } else { 0 }
}

pub spec fn longest_run_in(pattern: Pattern, turns: [Turn]) -> Int {
  if turns.is_empty() { return 0 }
  max(longest_run_in(pattern, turns[..turns.size - 1]), latest_run(pattern, turns))
}

pub fn Practice.new(pattern: Pattern, keeps_time: Bool = false) -> Practice {
  claim result.pattern == pattern and result.history.is_empty()
  claim (result.timekeeping is not none) == keeps_time

  Practice { pattern, timekeeping: if keeps_time { Timekeeping(pattern) } else { none } }
}

// Part of a turn isn't an attempt, but it does end the run. Otherwise letting go would be a way
// to dodge a miss.
pub fn Practice.record(edit self, turn: Turn, beat: Beat? = none) {
  proved require beat is none or beat?.strokes == @pattern.strokes
  spec counts = (old @pattern).judge(turn) == :counted
  claim @counted == old @counted + (if counts { 1 } else { 0 })
  claim @run == (if counts { old @run + 1 } else { 0 })
  claim @longest_run == max(old @longest_run, @run)
  claim @attempted == old @attempted + (if turn.is_whole { 1 } else { 0 })
  claim @history == old @history + [turn]

  // A turn's timing comes with its verdict.
  spec played = Played { turn, beat }
  claim if old @timekeeping is some(before) {
    @timekeeping is some(after) and after.history == before.history + [played]
  }

  claim if turn.is_whole {
    @recent.last() is some(attempt) and match @timekeeping {
      some(_) => (attempt.timing is not none) == counts
        and (attempt.timing == some(:in_time)) == is_in_time(@pattern, played)
      none => attempt.timing is none
    }
  }

  @history = proof_only(@history + [turn])
  verdict = @pattern.judge(turn)
  if verdict == :counted {
    @counted += 1
    @run += 1
    @longest_run = max(@longest_run, @run)
  } else {
    @run = 0
  }

  timing = if edit @timekeeping is some(timed) { timed.record(turn, beat) } else { none }
  if turn.is_whole {
    @attempted += 1
    @recent.push(Attempt { number: @attempted, turn, verdict, timing })
    if @recent.size > attempts_kept { _ = @recent.remove(0) }
  }
}
