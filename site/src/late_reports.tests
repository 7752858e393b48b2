// Hands whose reports reach the page some time after their stamps. Times are in milliseconds.
import ./bridge { Sensitivity, Thresholds }
import ./crank { Crank }
import ./fastest { Fastest }
import ./flicks { Flicker, hard, ordinary }
import ./geometry { Point, polar }
import ./pattern { Pattern }
import ./practice { Attempt }
import ./rhythms { on_clicks }
import ./session { Session, handle_radius, pad_center }
import ./turns { Direction }

const frame_time = 1000.0 / 60.0

data Report { time: F64, point: Point, delay: F64 }

fn Report.arrival(self) -> F64 { @time + @delay }

// What the page does between reports. Its first frame is `phase` after the first one arrives.
data Screen { limits: Thresholds = bridge.thresholds(5), gap: F64 = frame_time, phase: F64 = 4.0 }

// Passes on each report as it arrives, and each frame until half a second after the last. `watch`
// is given the page's time after each of those.
fn Screen.play(self, edit session: Session, reports: [Report], watch: fn(F64, Session)) {
  session.take_hold(reports[0].point, reports[0].time, delay: reports[0].delay)
  var next = 1, now = reports[0].arrival() + @phase
  while now < reports[reports.size - 1].arrival() + 500.0 {
    while reports.get(next) is some(report) and report.arrival() <= now {
      session.move_to(report.point, report.time, @limits, delay: report.delay)
      watch(report.arrival(), session)
      next += 1
    }

    session.wait_until(now, @limits)
    watch(now, session)
    now += @gap
  }
}

// Six seconds on the ring, with a delay that goes evenly from the first of `delays` to the second.
fn circling(speed: Int, delays: (Int, Int)) -> List<Report> {
  List.filled_by(361, i => Report {
    time: F64(i) * frame_time,
    point: pad_center + polar(handle_radius, F64(speed * i) / 10.0),
    delay: F64(delays.0) + F64((delays.1 - delays.0) * i) / 360.0,
  })
}

test "a steady hand begins one buzz at 100 and none at 60, however late its reports are" {
  delays = each((0, 0), (70, 70), (85, 85), (120, 120), (200, 200), (0, 150))
  (speed, buzzes) = each((100, 1), (60, 0))
  var session = Session(Pattern.four)
  Screen { phase: each(0.0, 4.0, 16.0) }.play(edit session, circling(speed, delays), (_, _) => {})
  expect session.crank.turns.buzzes_begun == buzzes
}

// Six turns of Four, on the clicks of a beat at 30. Each verdict has to be prompt.
fn six_turns(delay: F64) -> Session {
  reports = on_clicks(:four, 30, 6)
    .reports()
    .map(((time, point)) => Report { time: time + 2000.0, point, delay })
  var session = Session(Pattern.four, tempo: 30), crossed_at: F64? = none
  session.set_beat_start(0)
  Screen {}.play(edit session, reports, (now, latest) => {
    if crossed_at is some(arrival) { expect now - arrival <= 150.0 }
    crossed_at = if latest.crank.pending is none { none } else { some(crossed_at else now) }
  })

  session
}

test "late flicks on their clicks are all heard, marked and timed as prompt ones are" {
  (late, prompt) = (six_turns(each(100.0, 200.0)), six_turns(0.0))
  practice = late.practice else panic("there's no pattern")
  timed = practice.timekeeping else panic("there's no tempo")
  expect late.crank.turns.buzzes_begun == 24
  expect (practice.counted, practice.attempted, timed.in_time) == (6, 6, 6)
  expect timed.habits()?.all(lag => lag.abs() <= 20) == true
  expect practice.recent == prompt.practice?.recent

  var fastest = Fastest()
  fastest.record(timed)
  expect fastest.at(:four) == 30
}

// How long after its last report arrives a hand that stops dead is still buzzing.
fn ringing_time(delay: Int, phase: F64) -> F64 {
  reports = circling(100, (delay, delay))
  var session = Session(Pattern.four), last_heard = 0.0
  Screen { phase }.play(edit session, reports, (now, latest) => {
    if latest.crank.is_buzzing { last_heard = now }
  })

  expect session.crank.turns.buzzes_begun == 1 and not session.crank.is_buzzing
  last_heard - reports[reports.size - 1].arrival()
}

test "a late hand that stops dead rings no longer after its last report than a prompt one" {
  phases = [0.0, 4.0, 8.0, 12.0, 16.0]
  expect ringing_time(120, phases[each(0..5)]).is_near(ringing_time(0, phases[each(0..5)]), 20.0)
}

type Delay = Int where 0 <= it <= 200
type Pause = Int where 1 <= it <= 150
type Stride = Int where -10 <= it <= 40
type FrameGap = Int where 4 <= it <= 100

// Each of `moves` is a pause and a stride in degrees, made four times over. After each report and
// each frame, this notes the hand's own time and all that she can see and hear.
fn all_that_happens(
  screen: Screen,
  moves: [(Pause, Stride)],
  delay: Int,
) -> List<(F64, Crank, List<Attempt>?)> {
  var reports = List<Report>(), time = 0, angle = 270
  for (pause, stride) in [(1, 0)] + moves.flat_map(move => [move; 4]) {
    time += pause
    angle += stride
    point = pad_center + polar(handle_radius, F64(angle))
    reports.push(Report { time: F64(time), point, delay: F64(delay) })
  }

  var session = Session(Pattern.two), seen = List<(F64, Crank, List<Attempt>?)>()
  screen.play(edit session, reports, (now, latest) => {
    seen.push((now - F64(delay), latest.crank, latest.practice?.recent))
  })

  seen
}

test "whatever the hand does, a steady delay only makes everything that much later" (
  moves: List<(Pause, Stride)>,
  delay: Delay,
  sensitivity: Sensitivity,
  gap: FrameGap,
) {
  screen = Screen { limits: bridge.thresholds(sensitivity), gap: F64(gap) }
  expect all_that_happens(screen, moves, delay) == all_that_happens(screen, moves, 0)
}

type ReportRate = Int where 60 <= it <= 250

// The delay swings smoothly from the first of `delays` to the second and back, every four seconds.
fn flicked(screen: Screen, flicker: Flicker, rate: Int, delays: (Int, Int)) -> Session {
  reports = flicker.reports(3, rate, overrun: 130).map(time => {
    share = (1.0 - (0.09 * time).to_radians().cos()) / 2.0
    delay = F64(delays.0) + share * F64(delays.1 - delays.0)
    Report { time, point: flicker.point_at(time), delay }
  })

  var session = Session(flicker.pattern)
  screen.play(edit session, reports, (_, _) => {})
  session
}

test "a delay that changes slowly alters no buzz, mark, time or verdict" (
  pattern: Pattern,
  direction: Direction,
  sensitivity: Sensitivity,
  delays: (Delay, Delay),
  rate: ReportRate,
  gap: FrameGap,
) {
  screen = Screen { limits: bridge.thresholds(sensitivity), gap: F64(gap) }
  for flick in [ordinary, hard] {
    flicker = Flicker { pattern, flick, sign: direction.sign }
    (late, prompt) =
      (flicked(screen, flicker, rate, delays), flicked(screen, flicker, rate, (0, 0)))
    expect late.crank.turns.buzzes_begun == prompt.crank.turns.buzzes_begun
    expect late.practice?.recent == prompt.practice?.recent and late.practice?.attempted == 3
  }
}

test "a longer delay is followed too, and one that suddenly grows is a single silence" {
  (growth, buzzes) = each((30, 1), (100, 2), (1000, 2))
  speed = each(79, 82, 150)
  var reports = circling(speed, (20, 20)), session = Session(Pattern.four)
  for edit report in reports[180..] { report.delay += F64(growth) }
  Screen { phase: each(0.0, 8.0, 16.0) }.play(edit session, reports, (_, _) => {})
  expect session.crank.turns.buzzes_begun == (if speed < 80 { 0 } else { buzzes })
}
