// Hands whose reports reach the page some time after their stamps. Times are in milliseconds.
import ./beat { Timing }
import ./bridge { Thresholds }
import ./fastest { Fastest }
import ./geometry { Point, polar }
import ./pattern { Pattern }
import ./rhythms { on_clicks }
import ./session { Session, handle_radius, pad_center }

const frame_time = 1000.0 / 60.0

data Report { time: F64, point: Point, delay: F64 }

fn Report.arrival(self) -> F64 { @time + @delay }

// What the page does between reports. Its first frame is `phase` after the first one arrives.
data Screen { limits: Thresholds = bridge.thresholds(5), gap: F64 = frame_time, phase: F64 = 4.0 }

// Passes on each report as it arrives, and each frame until half a second after the last. `watch`
// is given the page's time after each of those.
fn Screen.play(self, edit session: Session, reports: [Report], watch: fn(F64, Session)) {
  session.take_hold(reports[0].point, reports[0].time)
  var next = 1, now = reports[0].arrival() + @phase
  while now < reports[reports.size - 1].arrival() + 500.0 {
    while reports.get(next) is some(report) and report.arrival() <= now {
      session.move_to(report.point, report.time, @limits)
      watch(report.arrival(), session)
      next += 1
    }

    session.wait_until(now, @limits)
    watch(now, session)
    now += @gap
  }
}

// Six seconds on the ring, with a delay that goes evenly from the first of `delays` to the second.
fn circling(speed: Int, delays: (Int, Int)) -> List<Report> {
  List.filled_by(361, i => Report {
    time: F64(i) * frame_time,
    point: pad_center + polar(handle_radius, F64(speed * i) / 10.0),
    delay: F64(delays.0) + F64((delays.1 - delays.0) * i) / 360.0,
  })
}

test "a steady hand begins one buzz at 100 and none at 60, however late its reports are" {
  delays = each((0, 0), (70, 70), (85, 85), (120, 120), (200, 200), (0, 150))
  (speed, buzzes) = each((100, 1), (60, 0))
  var session = Session(Pattern.four)
  Screen { phase: each(0.0, 4.0, 16.0) }.play(edit session, circling(speed, delays), (_, _) => {})
  expect session.crank.turns.buzzes_begun == buzzes
}

// Six turns of Four, on the clicks of a beat at 30. Each verdict has to be prompt.
fn six_turns(delay: F64) -> Session {
  reports = on_clicks(:four, 30, 6)
    .reports()
    .map(((time, point)) => Report { time: time + 2000.0, point, delay })
  var session = Session(Pattern.four, tempo: 30), crossed_at: F64? = none
  session.set_beat_start(0)
  Screen {}.play(edit session, reports, (now, latest) => {
    if crossed_at is some(arrival) { expect now - arrival <= 150.0 }
    crossed_at = if latest.crank.pending is none { none } else { some(crossed_at else now) }
  })

  session
}

test "late flicks on their clicks are all heard, marked and timed as prompt ones are" {
  (late, prompt) = (six_turns(each(100.0, 200.0)), six_turns(0.0))
  practice = late.practice else panic("there's no pattern")
  timed = practice.timekeeping else panic("there's no tempo")
  expect late.crank.turns.buzzes_begun == 24
  expect (practice.counted, practice.attempted, timed.in_time) == (6, 6, 6)
  expect timed.habits()?.all(lag => lag.abs() <= 20) == true
  expect practice.recent == prompt.practice?.recent

  var fastest = Fastest()
  fastest.record(timed)
  expect fastest.at(:four) == 30
}

// How long after its last report arrives a hand that stops dead is still buzzing.
fn ringing_time(delay: Int, phase: F64) -> F64 {
  reports = circling(100, (delay, delay))
  var session = Session(Pattern.four), last_heard = 0.0
  Screen { phase }.play(edit session, reports, (now, latest) => {
    if latest.crank.is_buzzing { last_heard = now }
  })

  expect session.crank.turns.buzzes_begun == 1 and not session.crank.is_buzzing
  last_heard - reports[reports.size - 1].arrival()
}

test "a late hand that stops dead rings no longer after its last report than a prompt one" {
  phases = [0.0, 4.0, 8.0, 12.0, 16.0]
  expect ringing_time(120, phases[each(0..5)]).is_near(ringing_time(0, phases[each(0..5)]), 20.0)
}
