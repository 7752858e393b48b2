// A made-up hand on a steady circle, whose motion is known exactly. Times are in milliseconds.
import math { tau }
import ./feeds { Report, reports_at, times_until, without_frames }
import ./geometry { Point, polar }
import ./paths { Tremor }
import ./pattern { Pattern }
import ./session { Session, handle_radius, pad_center }

// A flick adds `degrees` to a steady pace. The added speed is one wave of 1 - cos.
pub data Flick { degrees: F64, duration: F64 }

pub const ordinary = Flick { degrees: 50.0, duration: 130.0 }
pub const hard = Flick { degrees: 70.0, duration: 100.0 }

// The degrees that it has added by this long after its start. The demonstration has a curve of its
// own, which these tests mustn't share.
pub fn Flick.added_after(self, time: F64) -> F64 {
  progress = (time / @duration).clamp(0.0, 1.0)
  (progress - (tau * progress).sin() / tau) * @degrees
}

// The flicks are evenly spaced, and the first starts at time 0, `first` degrees past the top. A
// sign of -1 gives the mirror image.
pub data Flicker {
  pattern: Pattern,
  flick: Flick = ordinary,
  first: F64 = 0.0,
  sign: Int = 1,
  turn_time: F64 = 2000.0,
  center: Point = pad_center,
  radius: F64 = handle_radius,
}

pub const quick_four = Flicker {
  pattern: :four,
  flick: Flick { degrees: 45.0, duration: 100.0 },
  turn_time: 1200.0,
}

// A hand that rests at the top, and flicks at time 0. Its turn takes days, so it has no pace to
// speak of and its next flick never comes.
pub fn from_rest(flick: Flick) -> Flicker { Flicker { pattern: :two, flick, turn_time: 1e9 } }

fn Flicker.stroke_time(self) -> F64 { @turn_time / F64(@pattern.strokes) }

fn Flicker.pace(self) -> F64 {
  (360.0 - F64(@pattern.strokes) * @flick.degrees) / @turn_time
}

// Degrees past the top, counting every lap.
pub fn Flicker.angle_at(self, time: F64) -> F64 {
  stroke = (time / @stroke_time()).floor()
  added = stroke * @flick.degrees + @flick.added_after(time - stroke * @stroke_time())
  @first + @pace() * time + added
}

pub fn Flicker.point_at(self, time: F64) -> Point {
  @center + polar(@radius, F64(@sign) * @angle_at(time))
}

// When the latest flick went above `speed`, in turns a minute, if it has by `time`.
pub fn Flicker.passed_speed_when(self, speed: Int, time: F64) -> F64? {
  var moment = (time / @stroke_time()).floor() * @stroke_time()
  while moment < time {
    degrees = @angle_at(moment + 0.05) - @angle_at(moment - 0.05)
    if degrees / 360.0 * 600_000.0 > F64(speed) { return moment }
    moment += 0.1
  }

  none
}

// The angle at which it did.
pub fn Flicker.passed_speed_at(self, speed: Int, time: F64) -> F64? {
  @angle_at(try @passed_speed_when(speed, time))
}

// A pointer's reports, from the end of the first flick, through a lead-in and this many whole
// turns. They go on for `overrun` milliseconds after the first one past the last line.
pub fn Flicker.reports(self, turns: Int, per_second: Int, overrun: Int = 0) -> List<Report> {
  gap = 1000.0 / F64(per_second)
  var count = 0
  while @angle_at(@flick.duration + F64(count) * gap) < 315.0 + 360.0 * F64(turns) { count += 1 }
  count += 1 + overrun * per_second / 1000
  reports_at(List.filled_by(count, i => @flick.duration + F64(i) * gap), time => @point_at(time))
}

// Its reports from time 0 to `end`, in whole pixels and with this tremor, in the middle of the pad.
pub fn Flicker.trembling(self, tremor: Tremor, end: F64, per_second: Int) -> List<Report> {
  reports_at(times_until(end, per_second), time => {
    tremor.point_at(@radius, F64(@sign) * @angle_at(time), time)
  })
}

// Plays through those reports, at 60 a second and again at 125.
pub fn Flicker.play(self, turns: Int, overrun: Int = 0) -> Session {
  without_frames(@reports(turns, each(60, 125), overrun: overrun)).play(@pattern)
}
