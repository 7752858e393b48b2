// A made-up hand that flicks at given times, on the ring. Times are in milliseconds.
import math { tau }
import ./beat { Tempo }
import ./feeds { Report, frame_after_each, frame_time }
import ./flicks { ordinary }
import ./paths { on_ring }
import ./pattern { Pattern }
import ./session { Session }

const lead_in = 1500.0

// The usual threshold, in degrees a millisecond.
const threshold = 0.48

// The hand passes the usual threshold at each of `times`, in an ordinary flick that starts `past`
// degrees beyond the middle of its sector. A sign of -1 gives the mirror image. Her other hand
// chooses each of `tempos` at its time.
pub data Rhythm {
  pattern: Pattern = :four,
  times: List<F64>,
  past: F64 = 0.0,
  sign: Int = 1,
  tempos: List<(Int, Tempo)> = [],
}

// Whole turns from a strong click at time 0. `lag` is given each flick's turn and stroke, from 0.
pub fn behind_clicks(pattern: Pattern, tempo: Int, turns: Int, lag: fn(Int, Int) -> F64) -> Rhythm {
  strokes = pattern.strokes
  gap = 60_000.0 / F64(tempo * strokes)
  times = List.filled_by(turns * strokes, i => F64(i) * gap + lag(i / strokes, i % strokes))
  Rhythm { pattern, times }
}

pub fn on_clicks(pattern: Pattern, tempo: Int, turns: Int) -> Rhythm {
  behind_clicks(pattern, tempo, turns, (_, _) => 0.0)
}

fn Rhythm.spacing(self) -> F64 { 360.0 / F64(@pattern.strokes) }

// The pace that brings the hand to the next flick when it's due. The last keeps the one before's.
fn Rhythm.pace(self, flick: Int) -> F64 {
  from = min(flick, @times.size - 2)
  (@spacing() - ordinary.degrees) / (@times[from + 1] - @times[from])
}

fn Rhythm.start_of(self, flick: Int) -> F64 {
  cosine = 1.0 - (threshold - @pace(flick)) * ordinary.duration / ordinary.degrees
  @times[flick] - cosine.acos() / tau * ordinary.duration
}

fn Rhythm.angle_at(self, time: F64) -> F64 {
  if time < @start_of(0) { return @past + (time - @start_of(0)) * 150.0 / lead_in }
  var flick = @times.size - 1
  while time < @start_of(flick) { flick -= 1 }
  since = time - @start_of(flick)
  @past + F64(flick) * @spacing() + @pace(flick) * since + ordinary.added_after(since)
}

// A pointer's reports, at 60 a second, from the lead-in until the last turn's verdict is due. The
// rhythm's time 0 is stamped `zero`.
pub fn Rhythm.reports(self, zero: Int) -> List<Report> {
  last_line = F64(@times.size) * @spacing() - 45.0
  var reports = List<Report>(), time = @start_of(0) - lead_in
  while @angle_at(time - 150.0) < last_line {
    reports.push(Report { time: F64(zero) + time, point: on_ring(F64(@sign) * @angle_at(time)) })
    time += frame_time
  }

  reports
}

// Plays those reports, and chooses each tempo as its time comes.
pub fn Rhythm.play_in(self, edit session: Session, zero: Int) {
  reports = @reports(zero)
  var played = 0
  for (time, tempo) in @tempos {
    due = reports.partition_point(report => report.time < F64(zero + time))
    frame_after_each(reports[played..due], pause: 4.0).play_in(edit session)
    session.change_tempo(tempo, zero + time)
    played = due
  }

  frame_after_each(reports[played..], pause: 4.0).play_in(edit session)
}

// Plays to a beat that began at time 1234, from its strong click a minute later.
pub fn Rhythm.play_at(self, tempo: Tempo?) -> Session {
  var session = Session(@pattern, tempo: tempo)
  session.set_beat_start(1234)
  @play_in(edit session, 61_234)
  session
}
