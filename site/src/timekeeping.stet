// How well one spell of practice has kept to its tempo. Times are in milliseconds.
import ./beat { Beat, Tempo, Timing }
import ./pattern { Pattern }
import ./turns { Turn }

// A habit is the middle value of this many turns.
const habit_turns = 5

// The beat starts afresh on coming back to the tab, so each turn is kept with the start of the beat
// that it was played to. That's none if the beat was silent.
pub data Played { turn: Turn, beat_start: Int? }

pub type Timekeeping {
  pub readonly pattern: Pattern,
  pub readonly tempo: Tempo,
  pub readonly in_time: Int = 0,
  pub readonly streak: Int = 0,
  pub readonly longest_streak: Int = 0,
  // Each buzz's lag, in each of the last few turns that counted.
  latest_lags: List<List<Int>> = [],
  // Every turn that has been recorded, whole or not, from the oldest.
  pub readonly history: ProofOnly<List<Played>> = proof_only([]),
}
  claim 0 <= @streak <= @longest_streak <= @in_time
  // The score comes from those turns, and from nothing else.
  claim @in_time == @history.count(played => is_in_time(@pattern, @tempo, played))
  claim @streak == latest_run(@pattern, @tempo, @history)
  claim @longest_streak == longest_run_in_time(@pattern, @tempo, @history)
  claim @latest_lags.size <= 5 and every lags in @latest_lags { lags.size == @pattern.strokes }

pub spec fn is_in_time(pattern: Pattern, tempo: Tempo, played: Played) -> Bool {
  start = played.beat_start else return false
  pattern.is_played_in(played.turn) and Beat(tempo, pattern.strokes, start).is_kept_by(played.turn)
}

// How many turns in a row have been in time, up to the last of these.
spec fn latest_run(pattern: Pattern, tempo: Tempo, turns: [Played]) -> Int {
  last = turns.last() else return 0
  if not is_in_time(pattern, tempo, last) { return 0 }
  latest_run(pattern, tempo, turns[..turns.size - 1]) + 1
}

pub spec fn longest_run_in_time(pattern: Pattern, tempo: Tempo, turns: [Played]) -> Int {
  if turns.is_empty() { return 0 }
  earlier = longest_run_in_time(pattern, tempo, turns[..turns.size - 1])
  max(earlier, latest_run(pattern, tempo, turns))
}

pub fn Timekeeping.new(pattern: Pattern, tempo: Tempo) -> Timekeeping {
  claim result.pattern == pattern and result.tempo == tempo and result.history.is_empty()

  Timekeeping { pattern, tempo }
}

// Returns the timing of a turn that counts. Any turn that isn't in time ends the streak.
pub fn Timekeeping.record(edit self, turn: Turn, beat_start: Int?) -> Timing? {
  spec played = Played { turn, beat_start }
  claim @pattern == old @pattern and @tempo == old @tempo and @history == old @history + [played]
  claim (result is not none) == @pattern.is_played_in(turn)
  claim (result == some(:in_time)) == is_in_time(@pattern, @tempo, played)

  timing = @timing_of(turn, beat_start)
  if timing is not none and beat_start is some(start) {
    lags = @beat_from(start).lags(turn)
    if @latest_lags.size == habit_turns { _ = @latest_lags.remove(0) }
    @latest_lags.push(lags)
  }

  @history = proof_only(@history + [Played { turn, beat_start }])
  if timing == Timing.in_time {
    @in_time += 1
    @streak += 1
    @longest_streak = max(@longest_streak, @streak)
  } else {
    @streak = 0
  }

  timing
}

fn Timekeeping.timing_of(self, turn: Turn, beat_start: Int?) -> Timing? {
  claim (result is not none) == @pattern.is_played_in(turn)
  claim (result == some(:in_time)) == is_in_time(@pattern, @tempo, Played { turn, beat_start })

  if @pattern.judge(turn) != :counted { return none }
  start = beat_start else return Timing.no_beat
  @beat_from(start).judge(turn)
}

fn Timekeeping.beat_from(self, start: Int) -> Beat { Beat(@tempo, @pattern.strokes, start) }

pub fn Timekeeping.turns_needed_for_habits(self) -> Int { habit_turns - @latest_lags.size }

// How far behind its click each stroke tends to fall, once enough turns have counted.
pub fn Timekeeping.habits(self) -> List<Int>? {
  if @latest_lags.size < habit_turns { return none }
  List.filled_by(@pattern.strokes, stroke => {
    @latest_lags.map(lags => lags[stroke]).sorted()[habit_turns / 2]
  })
}
