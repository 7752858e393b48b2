// How well one spell of practice has kept to its beat. Times are in milliseconds.
import ./beat { Beat, Tempo, Timing }
import ./pattern { Pattern }
import ./turns { Turn }

// A habit is the middle value of this many turns.
const habit_turns = 5

// A tempo is earned by this many turns in time at it, with no rest between them.
const run_needed = 6

// The beat can change its tempo or start afresh, so each turn is kept with the beat that it was
// played to. That's none if the beat was silent.
pub data Played { turn: Turn, beat: Beat? }

// One of a beat's strong clicks. A beat that restarts has a new start.
data StrongClick { beat_start: Int, turn: Int }

// Turns in time on successive strong clicks.
pub type Run {
  pub readonly length: Int = 0,
  latest_click: StrongClick? = none,
  // The latest turn's tempo, and how many of the run's last turns have had it.
  tempo: Tempo? = none,
  length_at_tempo: Int = 0,
}

// The run after one more turn in time. Unless that's on the very next strong click, it starts anew.
fn Run.followed_by(self, turn: Turn, beat: Beat) -> Run {
  click = StrongClick { beat_start: beat.start, turn: beat.nearest_turn(turn.buzzes[0].time) }
  tempo = beat.tempo_at(click.turn * beat.strokes)
  is_next = @latest_click == StrongClick { ..click, turn: click.turn - 1 }
  Run {
    length: if is_next { @length + 1 } else { 1 },
    latest_click: click,
    tempo,
    length_at_tempo: if is_next and @tempo == tempo { @length_at_tempo + 1 } else { 1 },
  }
}

fn Run.earned_tempo(self) -> Tempo? {
  if @length_at_tempo >= run_needed { @tempo } else { none }
}

pub type Timekeeping {
  pub readonly pattern: Pattern,
  pub readonly in_time: Int = 0,
  pub readonly run: Run = Run {},
  // The highest tempo that has been earned.
  pub readonly fastest: Tempo? = none,
  // Each buzz's lag, in each of the last few turns that counted.
  latest_lags: List<List<Int>> = [],
  // Every turn that has been recorded, whole or not, from the oldest.
  pub readonly history: ProofOnly<List<Played>> = proof_only([]),
}
  claim 0 <= @run.length_at_tempo <= @run.length <= @in_time
  // The score comes from those turns, and from nothing else.
  claim @in_time == @history.count(played => is_in_time(@pattern, played))
  claim @run.length == latest_run(@pattern, @history)
  claim if @run.length > 0 {
    @history.last() is some(last)
      and @run.latest_click is some(click)
      and strong_click_of(last) == some((click.beat_start, click.turn))
  }
  claim every tempo: Tempo {
    latest_run_at(@pattern, tempo, @history)
      == if @run.tempo == tempo { @run.length_at_tempo } else { 0 }
  }
  claim (@fastest else 0) == fastest_earned(@pattern, @history)
  claim @latest_lags.size <= 5 and every lags in @latest_lags { lags.size == @pattern.strokes }

pub spec fn is_in_time(pattern: Pattern, played: Played) -> Bool {
  beat = played.beat else return false
  pattern.is_played_in(played.turn) and beat.is_kept_by(played.turn)
}

spec fn is_in_time_at(pattern: Pattern, tempo: Int, played: Played) -> Bool {
  is_in_time(pattern, played) and played.beat is some(beat) and beat.own_tempo(played.turn) == tempo
}

// Whether the turn at `place` belongs to the very next strong click after the turn before's, in a
// beat that hasn't restarted.
spec fn comes_next(turns: [Played], place: Int) -> Bool {
  before = turns.get(place - 1) else return false
  strong_click_of(before) is some((start, turn))
    and strong_click_of(turns[place]) == some((start, turn + 1))
}

// When a turn's beat started, and which of that beat's turns it belongs to.
spec fn strong_click_of(played: Played) -> (Int, Int)? {
  beat = played.beat else return none
  first = played.turn.buzzes.first() else return none
  (beat.start, beat.own_turn(first.time))
}

// How many turns have been in time on successive strong clicks, up to the last of these.
spec fn latest_run(pattern: Pattern, turns: [Played]) -> Int {
  last = turns.last() else return 0
  if not is_in_time(pattern, last) { return 0 }
  if not comes_next(turns, turns.size - 1) { return 1 }
  latest_run(pattern, turns[..turns.size - 1]) + 1
}

spec fn latest_run_at(pattern: Pattern, tempo: Int, turns: [Played]) -> Int {
  claim 0 <= result <= turns.size
  claim every i in turns.size - result..turns.size { is_in_time_at(pattern, tempo, turns[i]) }
  claim every i in turns.size - result + 1..turns.size { comes_next(turns, i) }

  last = turns.last() else return 0
  if not is_in_time_at(pattern, tempo, last) { return 0 }
  if not comes_next(turns, turns.size - 1) { return 1 }
  latest_run_at(pattern, tempo, turns[..turns.size - 1]) + 1
}

// The highest tempo at which six of these turns in a row were in time, or 0 if there's none.
pub spec fn fastest_earned(pattern: Pattern, turns: [Played]) -> Int {
  // Neither slower turns nor rests ever help to earn a tempo, however the run is made up.
  claim result == 0 or any end in 6..=turns.size {
    (every i in end - 6..end { is_in_time_at(pattern, result, turns[i]) })
      and every i in end - 5..end { comes_next(turns, i) }
  }

  last = turns.last() else return 0
  earlier = fastest_earned(pattern, turns[..turns.size - 1])
  beat = last.beat else return earlier
  if not is_in_time(pattern, last) { return earlier }
  tempo = beat.own_tempo(last.turn)
  if latest_run_at(pattern, tempo, turns) >= 6 { max(earlier, tempo) } else { earlier }
}

pub fn Timekeeping.new(pattern: Pattern) -> Timekeeping {
  claim result.pattern == pattern and result.history.is_empty()

  Timekeeping { pattern }
}

// Returns the timing of a turn that counts. Any turn that isn't in time ends the run.
pub fn Timekeeping.record(edit self, turn: Turn, beat: Beat?) -> Timing? {
  spec played = Played { turn, beat }
  claim @pattern == old @pattern and @history == old @history + [played]
  claim (result is not none) == @pattern.is_played_in(turn)
  claim (result == some(:in_time)) == is_in_time(@pattern, played)

  timing = @timing_of(turn, beat)
  if timing is not none and beat is some(playing) { @add_to_habits(playing.lags(turn)) }
  @history = proof_only(@history + [Played { turn, beat }])
  if timing == Timing.in_time and beat is some(playing) {
    @in_time += 1
    @run = @run.followed_by(turn, playing)
    if @run.earned_tempo() is some(tempo) and tempo > (@fastest else 0) { @fastest = tempo }
  } else {
    @run = Run {}
  }

  timing
}

fn Timekeeping.add_to_habits(edit self, take lags: List<Int>) {
  proved require lags.size == @pattern.strokes

  if @latest_lags.size == habit_turns { _ = @latest_lags.remove(0) }
  @latest_lags.push(lags)
}

fn Timekeeping.timing_of(self, turn: Turn, beat: Beat?) -> Timing? {
  claim (result is not none) == @pattern.is_played_in(turn)
  claim (result == some(:in_time)) == is_in_time(@pattern, Played { turn, beat })

  if @pattern.judge(turn) != :counted { return none }
  playing = beat else return Timing.no_beat
  playing.judge(turn)
}

pub fn Timekeeping.turns_needed_for_habits(self) -> Int { habit_turns - @latest_lags.size }

// How far behind its click each stroke tends to fall, once enough turns have counted.
pub fn Timekeeping.habits(self) -> List<Int>? {
  if @latest_lags.size < habit_turns { return none }
  List.filled_by(@pattern.strokes, stroke => {
    @latest_lags.map(lags => lags[stroke]).sorted()[habit_turns / 2]
  })
}
