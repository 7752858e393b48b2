// A beat to play to, and how far a turn's buzzes fall from its clicks. Times are in milliseconds.
import ./turns { Turn }

part beat_lemmas

// Whole turns a minute.
pub const slowest_tempo = 20
pub const fastest_tempo = 50
pub type Tempo = Int where slowest_tempo <= it <= fastest_tempo

const minute = 60_000

// A buzz may begin this far either side of its click.
const leeway = 80

// A new tempo waits for a strong click that's at least this far away.
pub const notice = 500

// With this many ticks to a millisecond, a click lasts a whole number of them at every tempo and
// pattern. So no rounding builds up, however often the tempo changes.
const ticks_per_ms: i128 = 15_495_222_521_229_983_532

// The beat takes up `tempo` at this `click`, which is `offset` and a few ticks after its start.
pub data Stretch { click: Int, tempo: Tempo, offset: Int = 0, spare_ticks: u64 = 0 }
  where spare_ticks < ticks_per_ms

// The exact time of any of its clicks, in ticks from the beat's start.
fn Stretch.ticks_to(self, click: Int, strokes: Strokes) -> i128 {
  @offset * ticks_per_ms + @spare_ticks + (click - @click) * ticks_per_click(@tempo, strokes)
}

fn ticks_per_click(tempo: Tempo, strokes: Strokes) -> i128 {
  minute * ticks_per_ms / (tempo * strokes)
}

pub type Strokes = Int where 1 <= it <= 4

// There's a click for each of a turn's `strokes`. They're numbered from 0, which is heard at
// `start`. Past tempos are kept, since a slow turn is judged long after its clicks.
pub data Beat { strokes: Strokes, start: Int, stretches: List<Stretch> }
  where stretches.size > 0
    and stretches[0].click == 0
    and stretches[0].ticks_to(0, strokes) == 0
    and every i in 1..stretches.size { stretches[i].follows(stretches[i - 1], strokes) }

// A stretch begins on a strong click of the one before, just when that was due.
fn Stretch.follows(self, before: Stretch, strokes: Strokes) -> Bool {
  @click > before.click
    and @click % strokes == 0
    and @ticks_to(@click, strokes) == before.ticks_to(@click, strokes)
}

pub fn Beat.new(tempo: Tempo, strokes: Strokes, start: Int) -> Beat {
  claim result.strokes == strokes and result.start == start
  claim every click: Int { result.tempo_after(click) == tempo }

  Beat { strokes, start, stretches: [Stretch { click: 0, tempo }] }
}

pub fn Beat.is_strong(self, click: Int) -> Bool { click % @strokes == 0 }

// The tempo from this click to the next.
pub fn Beat.tempo_at(self, click: Int) -> Tempo {
  claim result == @tempo_after(click)

  @stretch_of(click).tempo
}

// The turn at whose strong click the latest change of tempo is taken up, or 0 if there's been none.
pub fn Beat.latest_change(self) -> Int { @stretches[@stretches.size - 1].click / @strokes }

pub fn Beat.time_of(self, click: Int) -> Int {
  require click >= 0

  // However long the beat goes on, a click is less than a millisecond from its exact time.
  claim 0 <= @exact_ticks(click) - (result - @start) * ticks_per_ms < ticks_per_ms

  @start + Int(@ticks_to(click) / ticks_per_ms)
}

fn Beat.ticks_to(self, click: Int) -> i128 {
  require click >= 0
  claim result == @exact_ticks(click)

  proof on_stretch(self, @place_of(click, @stretches.size), click)
  @stretch_of(click).ticks_to(click, @strokes)
}

fn Beat.stretch_of(self, click: Int) -> Stretch {
  claim result == @stretches[@place_of(click, @stretches.size)]

  @stretches.last_where(stretch => stretch.click <= click) else @stretches[0]
}

// The beat has gone this many turns from its first click. It's negative before that.
pub fn Beat.turns_by(self, time: F64) -> F64 {
  since_start = time - F64(@start)
  stretch = @stretches.last_where(it => F64(it.offset) <= since_start) else @stretches[0]
  turns = (since_start - F64(stretch.offset)) * F64(stretch.tempo) / F64(minute)
  F64(stretch.click / @strokes) + turns
}

// The first turn whose strong click is at `time` or later.
fn Beat.first_turn_from(self, time: Int) -> Int {
  claim result == @turn_from(time)

  since_start = time - @start
  place = @stretches.find_last_where(it => it.offset < since_start) else return 0
  stretch = @stretches[place]
  ticks = (since_start - stretch.offset) * ticks_per_ms - stretch.spare_ticks
  last_click_before = stretch.click + Int((ticks - 1) / ticks_per_click(stretch.tempo, @strokes))
  proof finds_last_click_before(self, place, time, last_click_before)
  proof is_turn_after(self, time, last_click_before)
  last_click_before / @strokes + 1
}

// allow(slow-guard): the stretches are checked once a change, and a turn has one at most.
pub fn Beat.change_tempo(edit self, tempo: Tempo, now: Int) {
  claim @has_changed_from(old self, tempo, now)

  click = @first_turn_from(now + notice) * @strokes
  ticks = @ticks_to(click)
  (offset, spare_ticks) = (Int(ticks / ticks_per_ms), u64(ticks % ticks_per_ms))
  kept = @stretches.partition_point(stretch => stretch.click < click)
  stretches = @stretches[..kept] + [Stretch { click, tempo, offset, spare_ticks }]
  proof stretches_are_in_order(self)
  prove every i in kept..@stretches.size { @stretches[i].click >= click }

  // So the check of the new stretches can't fail.
  proof if kept > 0 { on_stretch(self, kept - 1, click) }
  prove stretches[0].click == 0 and stretches[0].ticks_to(0, @strokes) == 0
  prove every i in 1..stretches.size { stretches[i].follows(stretches[i - 1], @strokes) }
  @stretches = stretches
  proof is_cut_at(old self, self, kept)
}

// The first strong click that's at least half a second away comes when it was due, as do all before
// it. From there on, the beat has the new tempo, whatever was waiting.
pub spec fn Beat.has_changed_from(self, before: Beat, tempo: Tempo, now: Int) -> Bool {
  taken_up = before.turn_from(now + 500) * before.strokes
  @strokes == before.strokes
    and @start == before.start
    and (every click in 0..=taken_up { @due(click) == before.due(click) })
    and (every click in 0..taken_up { @tempo_after(click) == before.tempo_after(click) })
    and every click: Int { click < taken_up or @tempo_after(click) == tempo }
}

pub fn Beat.nearest_turn(self, time: Int) -> Int {
  claim result == @own_turn(time)

  turn = @first_turn_from(time)
  if turn == 0 { return 0 }
  (before, after) = (@time_of((turn - 1) * @strokes), @time_of(turn * @strokes))
  if after - time < time - before { turn } else { turn - 1 }
}

// The turn of the beat whose strong click is nearest to `time`, or the earlier of two that are
// equally near. The first is 0.
pub spec fn Beat.own_turn(self, time: Int) -> Int {
  claim result >= 0
  claim every earlier in 0..result { @distance(result, time) < @distance(earlier, time) }
  claim every other: Int {
    other < 0 or @distance(result, time) <= @distance(other, time)
  }

  turn = @turn_from(time)
  proof clicks_are_in_order(self)
  if turn > 0 and @distance(turn - 1, time) <= @distance(turn, time) { turn - 1 } else { turn }
}

// The first turn whose strong click is due at `time` or later.
spec fn Beat.turn_from(self, time: Int) -> Int {
  claim result >= 0 and @due(result * @strokes) >= time
  claim every earlier in 0..result { @due(earlier * @strokes) < time }
  decreases max(time - @start, 0)

  if time <= @start { return 0 }
  turn = @turn_from(time - 1)
  proof clicks_are_in_order(self)
  if @due(turn * @strokes) < time { turn + 1 } else { turn }
}

spec fn Beat.distance(self, turn: Int, time: Int) -> Int { (time - @due(turn * @strokes)).abs() }

spec fn Beat.due(self, click: Int) -> Int { @start + @exact_ticks(click) / ticks_per_ms }

// Each click follows the one before by a stroke of its tempo.
spec fn Beat.exact_ticks(self, click: Int) -> Int {
  if click <= 0 { return 0 }
  @exact_ticks(click - 1) + stroke_ticks(@tempo_after(click - 1), @strokes)
}

spec fn stroke_ticks(tempo: Tempo, strokes: Strokes) -> Int {
  // Nothing is lost in the division.
  claim result * tempo * strokes == 60_000 * ticks_per_ms by {
    cases tempo
    cases strokes
  }

  claim result >= 300 * ticks_per_ms

  60_000 * ticks_per_ms / (tempo * strokes)
}

// A click has the tempo of the last stretch that has begun by then.
pub spec fn Beat.tempo_after(self, click: Int) -> Tempo {
  @stretches[@place_of(click, @stretches.size)].tempo
}

spec fn Beat.place_of(self, click: Int, among: Int) -> Int {
  require 1 <= among <= @stretches.size
  claim 0 <= result < among and (result == 0 or @stretches[result].click <= click)
  claim every later in result + 1..among { @stretches[later].click > click }

  if among == 1 or @stretches[among - 1].click <= click {
    among - 1
  } else {
    @place_of(click, among - 1)
  }
}

// The tempo of the clicks that a turn is judged by.
pub spec fn Beat.own_tempo(self, turn: Turn) -> Tempo {
  @tempo_after(@own_turn(turn.buzzes[0].time) * @strokes)
}

// How far each buzz began behind its own click. It's negative for one that was ahead.
pub fn Beat.lags(self, turn: Turn) -> List<Int> {
  claim result.size == turn.buzzes.size
  claim every i, lag in result { lag == @lag_of(turn, i) }

  first = turn.buzzes.first() else return []
  strong = @nearest_turn(first.time) * @strokes
  List.filled_by(turn.buzzes.size, i => turn.buzzes[i].time - @time_of(strong + i))
}

// The first buzz belongs to the nearest strong click, and the others to the clicks that follow.
pub spec fn Beat.lag_of(self, turn: Turn, buzz: Int) -> Int {
  turn.buzzes[buzz].time - @due(@own_turn(turn.buzzes[0].time) * @strokes + buzz)
}

pub spec fn Beat.is_kept_by(self, turn: Turn) -> Bool {
  every i in 0..turn.buzzes.size { -80 <= @lag_of(turn, i) <= 80 }
}

// The beat is silent while the player is in another window, though she can still crank by hovering.
pub type Timing = in_time | off_beat(stroke: Int, lag: Int) | no_beat

pub fn Beat.judge(self, turn: Turn) -> Timing {
  claim (result == :in_time) == @is_kept_by(turn)

  // A miss names the buzz that's furthest from its click, and the first of equals.
  claim match result {
    :in_time => true
    :no_beat => false
    :off_beat(stroke, lag) => 0 <= stroke < turn.buzzes.size
      and lag == @lag_of(turn, stroke)
      and (every i in 0..stroke { @lag_of(turn, i).abs() < lag.abs() })
      and (every i in 0..turn.buzzes.size { @lag_of(turn, i).abs() <= lag.abs() })
  }

  lags = @lags(turn)
  if lags.is_empty() { return :in_time }
  var worst = 0
  for i, lag in lags {
    if lag.abs() > lags[worst].abs() { worst = i }
  }

  if lags[worst].abs() <= leeway { :in_time } else { :off_beat(worst, lags[worst]) }
}

// Nobody who lurches is told that she's in time. From one buzz of such a turn to the next is one
// click's time, give or take 161 ms.
pub proof fn a_lurch_is_never_in_time(beat: Beat, turn: Turn, stroke: Int) {
  require 1 <= stroke < turn.buzzes.size

  spec gap = turn.buzzes[stroke].time - turn.buzzes[stroke - 1].time
  spec click = beat.own_turn(turn.buzzes[0].time) * beat.strokes + stroke - 1
  spec click_gap = 60_000 / (beat.tempo_after(click) * beat.strokes)
  claim if beat.is_kept_by(turn) { click_gap - 161 <= gap <= click_gap + 161 }

  no_click_is_skipped_or_doubled(beat, click)
}

// Whatever changes a beat has had, each click comes one stroke after the one before, to within a
// millisecond, at the tempo of its turn's strong click.
pub proof fn no_click_is_skipped_or_doubled(beat: Beat, click: Int) {
  require click >= 0

  spec gap = beat.due(click + 1) - beat.due(click)
  spec stroke = 60_000 / (beat.tempo_after(click) * beat.strokes)
  claim stroke <= gap <= stroke + 1 and gap >= 300
  claim beat.tempo_after(click) == beat.tempo_after(click - click % beat.strokes)

  spec tempo = beat.tempo_after(click)
  prove stroke_ticks(tempo, beat.strokes) / ticks_per_ms == stroke by {
    cases tempo
    cases beat.strokes
  }
}
