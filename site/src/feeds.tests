// Plays a made-up hand to a session, as the page would. Times are in milliseconds.
//
// A test chooses its frames by what it's about:
// - `without_frames`, if only the hand's path matters.
// - `frame_after_each`, to give frames every chance to disturb a hand that keeps reporting.
// - `steady_frames`, if reports stop, go missing or come late. Only a frame can notice a silence.
// One that's about particular frames lists them in a `Feed` itself.
import ./bridge { Thresholds }
import ./geometry { Point }
import ./paths { in_whole_pixels }
import ./pattern { Pattern }
import ./session { Session }

pub const frame_time = 1000.0 / 60.0
pub const usual_limits = bridge.thresholds(5)

// It's stamped with `time`, and reaches the page `delay` after that.
pub data Report { time: F64, point: Point, delay: F64 = 0.0 }

pub fn Report.arrival(self) -> F64 { @time + @delay }

// A prompt report at each of these times.
pub fn reports_at(times: [F64], path: fn(F64) -> Point) -> List<Report> {
  times.map(time => Report { time, point: path(time) })
}

pub fn rounded(reports: [Report]) -> List<Report> {
  reports.map(report => Report { ..report, point: in_whole_pixels(report.point) })
}

// The times of a pointer's reports, from 0 to `end`.
pub fn times_until(end: F64, per_second: Int) -> List<F64> {
  var times = List<F64>()
  while F64(times.size * 1000) / F64(per_second) <= end {
    times.push(F64(times.size * 1000) / F64(per_second))
  }

  times
}

// The reports and the times of the frames, each in order. If `hides_delays` is set, every report is
// passed on as if it were prompt, so the frames seem to run ahead of the hand.
pub data Feed { reports: List<Report>, frames: List<F64>, hides_delays: Bool = false }

pub fn without_frames(reports: [Report]) -> Feed { Feed { reports, frames: [] } }

// The `pause` only has to be over before the next report.
pub fn frame_after_each(reports: [Report], pause: F64 = 1.0) -> Feed {
  Feed { reports, frames: reports.map(report => report.arrival() + pause) }
}

// The frames begin `phase` after the first report arrives, and go on for half a second after the
// last, so the hand is seen to stop.
pub fn steady_frames(reports: [Report], gap: F64 = frame_time, phase: F64 = 4.0) -> Feed {
  var frames = List<F64>(), now = reports[0].arrival() + phase
  while now < reports[reports.size - 1].arrival() + 500.0 {
    frames.push(now)
    now += gap
  }

  Feed { reports, frames }
}

// Plays to a new session. There's no pattern in free play.
pub fn Feed.play(self, pattern: Pattern?, limits: Thresholds = usual_limits) -> Session {
  var session = Session(pattern)
  @play_in(edit session, limits: limits)
  session
}

pub fn Feed.play_in(self, edit session: Session, limits: Thresholds = usual_limits) {
  @watch(edit session, limits, (_, _) => {})
}

// Passes on each report as it arrives, and each frame, with the report first in a tie. A report
// takes hold if nothing holds the crank yet. `look` is given the page's time after each of them.
pub fn Feed.watch(self, edit session: Session, limits: Thresholds, look: fn(F64, Session)) {
  var next = 0
  for report in @reports {
    while @frames.get(next) is some(now) and now < report.arrival() {
      session.wait_until(now, limits)
      look(now, session)
      next += 1
    }

    delay = if @hides_delays { 0.0 } else { report.delay }
    if session.hand is none {
      session.take_hold(report.point, report.time, delay: delay)
    } else {
      session.move_to(report.point, report.time, limits, delay: delay)
    }

    look(report.arrival(), session)
  }

  for now in @frames[next..] {
    session.wait_until(now, limits)
    look(now, session)
  }
}
