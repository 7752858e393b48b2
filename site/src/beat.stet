// A beat to play to, and how far a turn's buzzes fall from its clicks. Times are in milliseconds.
import ./turns { Turn }

// Whole turns a minute.
pub const slowest_tempo = 20
pub const fastest_tempo = 50
pub type Tempo = Int where slowest_tempo <= it <= fastest_tempo

const minute = 60_000

// A buzz may begin this far either side of its click.
const leeway = 80

// There's a click for each of a turn's `strokes`. They're numbered from 0, which is heard at
// `start`.
pub data Beat { tempo: Tempo, strokes: Int, start: Int } where 1 <= strokes <= 4

pub fn Beat.is_strong(self, click: Int) -> Bool { click % @strokes == 0 }

pub fn Beat.time_of(self, click: Int) -> Int {
  require click >= 0

  // However long the beat goes on, a click is less than a millisecond from its exact time.
  spec per_minute = @tempo * @strokes
  claim 0 <= click * 60_000 - (result - @start) * per_minute < per_minute

  @start + click * minute / (@tempo * @strokes)
}

// The beat has gone this many turns from its first click. It's negative before that.
pub fn Beat.turns_by(self, time: F64) -> F64 { (time - F64(@start)) * F64(@tempo) / F64(minute) }

fn Beat.nearest_turn(self, time: Int) -> Int {
  claim result == @own_turn(time)

  if time < @start { return 0 }
  turn = (time - @start) * @tempo / minute
  (before, after) = (@time_of(turn * @strokes), @time_of((turn + 1) * @strokes))
  if after - time < time - before { turn + 1 } else { turn }
}

// The turn of the beat whose strong click is nearest to `time`, or the earlier of two that are
// equally near. The first is 0.
spec fn Beat.own_turn(self, time: Int) -> Int {
  claim result >= 0
  claim every earlier in 0..result { @distance(result, time) < @distance(earlier, time) }
  claim every other: Int {
    other < 0 or @distance(result, time) <= @distance(other, time)
  }

  turn = max(time - @start, 0) * @tempo / 60_000
  if @distance(turn + 1, time) < @distance(turn, time) { turn + 1 } else { turn }
}

spec fn Beat.distance(self, turn: Int, time: Int) -> Int {
  (time - @start - turn * 60_000 / @tempo).abs()
}

spec fn Beat.due(self, click: Int) -> Int { @start + click * 60_000 / (@tempo * @strokes) }

// How far each buzz began behind its own click. It's negative for one that was ahead.
pub fn Beat.lags(self, turn: Turn) -> List<Int> {
  claim result.size == turn.buzzes.size
  claim every i, lag in result { lag == @lag_of(turn, i) }

  first = turn.buzzes.first() else return []
  strong = @nearest_turn(first.time) * @strokes
  List.filled_by(turn.buzzes.size, i => turn.buzzes[i].time - @time_of(strong + i))
}

// The first buzz belongs to the nearest strong click, and the others to the clicks that follow.
pub spec fn Beat.lag_of(self, turn: Turn, buzz: Int) -> Int {
  turn.buzzes[buzz].time - @due(@own_turn(turn.buzzes[0].time) * @strokes + buzz)
}

pub spec fn Beat.is_kept_by(self, turn: Turn) -> Bool {
  every i in 0..turn.buzzes.size { -80 <= @lag_of(turn, i) <= 80 }
}

// The beat is silent while the player is in another window, though she can still crank by hovering.
pub type Timing = in_time | off_beat(stroke: Int, lag: Int) | no_beat

pub fn Beat.judge(self, turn: Turn) -> Timing {
  claim (result == :in_time) == @is_kept_by(turn)

  // A miss names the buzz that's furthest from its click, and the first of equals.
  claim match result {
    :in_time => true
    :no_beat => false
    :off_beat(stroke, lag) => 0 <= stroke < turn.buzzes.size
      and lag == @lag_of(turn, stroke)
      and (every i in 0..stroke { @lag_of(turn, i).abs() < lag.abs() })
      and (every i in 0..turn.buzzes.size { @lag_of(turn, i).abs() <= lag.abs() })
  }

  lags = @lags(turn)
  if lags.is_empty() { return :in_time }
  var worst = 0
  for i, lag in lags {
    if lag.abs() > lags[worst].abs() { worst = i }
  }

  if lags[worst].abs() <= leeway { :in_time } else { :off_beat(worst, lags[worst]) }
}

// Nobody who lurches is told that she's in time. From one buzz of such a turn to the next is one
// click's time, give or take 161 ms.
pub proof fn a_lurch_is_never_in_time(beat: Beat, turn: Turn, stroke: Int) {
  require 1 <= stroke < turn.buzzes.size

  spec gap = turn.buzzes[stroke].time - turn.buzzes[stroke - 1].time
  spec click_gap = 60_000 / (beat.tempo * beat.strokes)
  claim if beat.is_kept_by(turn) { click_gap - 161 <= gap <= click_gap + 161 }
}
