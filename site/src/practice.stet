// The score of one spell of practice at one pattern.
import ./pattern { Pattern, Verdict }
import ./turns { Turn }

pub const attempts_kept = 6

// An attempt is a whole turn. They're numbered from 1.
pub data Attempt { key number: Int, turn: Turn, verdict: Verdict }

pub type Practice {
  pub readonly pattern: Pattern,
  pub readonly attempted: Int = 0,
  pub readonly counted: Int = 0,
  pub readonly streak: Int = 0,
  pub readonly longest_streak: Int = 0,
  pub readonly recent: List<Attempt> = [],
}
  claim 0 <= @streak <= @longest_streak <= @counted <= @attempted

pub fn Practice.new(pattern: Pattern) -> Practice { Practice { pattern } }

// Part of a turn isn't an attempt, but it does end the streak. Otherwise letting go would be a way
// to dodge a miss.
pub fn Practice.record(edit self, turn: Turn) {
  spec counts = (old @pattern).judge(turn) == :counted
  claim @counted == old @counted + (if counts { 1 } else { 0 })
  claim @streak == (if counts { old @streak + 1 } else { 0 })
  claim @longest_streak == max(old @longest_streak, @streak)
  claim @attempted == old @attempted + (if turn.is_whole { 1 } else { 0 })

  verdict = @pattern.judge(turn)
  if verdict == :counted {
    @counted += 1
    @streak += 1
    @longest_streak = max(@longest_streak, @streak)
  } else {
    @streak = 0
  }

  if turn.is_whole {
    @attempted += 1
    @recent.push(Attempt { number: @attempted, turn, verdict })
    if @recent.size > attempts_kept { _ = @recent.remove(0) }
  }
}
