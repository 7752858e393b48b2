// Hands whose reports reach the page some time after their stamps. Times are in milliseconds.
import ./best_runs { BestRuns }
import ./bridge { Sensitivity, Thresholds }
import ./crank { Crank }
import ./fastest { Fastest }
import ./feeds { Feed, Report, frame_after_each, frame_time, steady_frames, usual_limits }
import ./flicks { Flicker, hard, ordinary }
import ./paths { on_ring }
import ./pattern { Pattern }
import ./practice { Attempt }
import ./rhythms { on_clicks }
import ./session { Session, pad_center }
import ./turns { Direction }

// Six seconds on the ring, with a delay that goes evenly from the first of `delays` to the second.
fn circling(speed: Int, delays: (Int, Int)) -> List<Report> {
  List.filled_by(361, i => Report {
    time: F64(i) * frame_time,
    point: on_ring(F64(speed * i) / 10.0),
    delay: F64(delays.0) + F64((delays.1 - delays.0) * i) / 360.0,
  })
}

test "a steady hand begins one buzz at 100 and none at 60, however late its reports are" {
  delays = each((0, 0), (70, 70), (85, 85), (120, 120), (200, 200), (0, 150))
  (speed, buzzes) = each((100, 1), (60, 0))
  session = steady_frames(circling(speed, delays), phase: each(0.0, 4.0, 16.0)).play(Pattern.four)
  expect session.crank.turns.buzzes_begun == buzzes
}

// Six turns of Four, on the clicks of a beat at 30. Each verdict has to be prompt.
fn six_turns(delay: F64) -> Session {
  reports = on_clicks(:four, 30, 6).reports(2000).map(report => Report { ..report, delay })
  var session = Session(Pattern.four, tempo: 30), crossed_at: F64? = none
  session.set_beat_start(0)
  steady_frames(reports).watch(edit session, usual_limits, (now, latest) => {
    if crossed_at is some(arrival) { expect now - arrival <= 150.0 }
    crossed_at = if latest.crank.wait.turn is none { none } else { some(crossed_at else now) }
  })

  session
}

test "late flicks on their clicks are all heard, marked and timed as prompt ones are" {
  (late, prompt) = (six_turns(each(100.0, 200.0)), six_turns(0.0))
  practice = late.practice else panic("there's no pattern")
  timed = practice.timekeeping else panic("there's no tempo")
  expect late.crank.turns.buzzes_begun == 24
  expect (practice.counted, practice.attempted, timed.in_time) == (6, 6, 6)
  expect timed.habits()?.all(lag => lag.abs() <= 20) == true
  expect practice.recent == prompt.practice?.recent

  var fastest = Fastest()
  fastest.record(timed)
  expect fastest.at(:four) == 30
}

// The reports arrive 60, 70, 85 and 70 ms late, over and over.
fn unevenly_late(reports: [Report]) -> Feed {
  delays = [60.0, 70.0, 85.0, 70.0]
  steady_frames(List.filled_by(reports.size, i => Report { ..reports[i], delay: delays[i % 4] }))
}

test "an uneven delay neither splits a steady hand's buzz nor costs a flick" {
  expect unevenly_late(circling(100, (0, 0))).play(Pattern.four).crank.turns.buzzes_begun == 1
  session = unevenly_late(on_clicks(:four, 30, 6).reports(2000)).play(Pattern.four)
  expect session.crank.turns.buzzes_begun == 24
  expect session.practice?.counted == 6 and session.practice?.attempted == 6
}

test "a late hand that lets go at the first report past the line has that turn in its best run" {
  reports = on_clicks(:four, 30, 6).reports(2000).map(report => Report { ..report, delay: 200.0 })
  before_line = reports.find_last_where(report => report.point.bearing_from(pad_center) < -45.0)
    else panic("the hand never came round")
  var session = frame_after_each(reports[..before_line + 2], pause: 4.0).play(Pattern.four)
  expect session.practice?.attempted == 5
  session.let_go()
  practice = session.practice else panic("there's no pattern")
  expect (practice.counted, practice.attempted, practice.run) == (6, 6, 0)

  var best = BestRuns()
  best.record(practice)
  expect best.at(:four) == 6
}

// How long after its last report arrives a hand that stops dead is still buzzing.
fn ringing_time(delay: Int, phase: F64) -> F64 {
  reports = circling(100, (delay, delay))
  var session = Session(Pattern.four), last_heard = 0.0
  steady_frames(reports, phase: phase).watch(edit session, usual_limits, (now, latest) => {
    if latest.crank.is_buzzing { last_heard = now }
  })

  expect session.crank.turns.buzzes_begun == 1 and not session.crank.is_buzzing
  last_heard - reports[reports.size - 1].arrival()
}

test "a late hand that stops dead rings no longer after its last report than a prompt one" {
  phases = [0.0, 4.0, 8.0, 12.0, 16.0]
  expect ringing_time(120, phases[each(0..5)]).is_near(ringing_time(0, phases[each(0..5)]), 20.0)
}

type Delay = Int where 0 <= it <= 200
type Pause = Int where 1 <= it <= 150
type Stride = Int where -10 <= it <= 40
type FrameGap = Int where 4 <= it <= 100

// Each of `moves` is a pause and a stride in degrees, made four times over. After each report and
// each frame, this notes the hand's own time and all that she can see and hear.
fn all_that_happens(
  moves: [(Pause, Stride)],
  delay: Int,
  limits: Thresholds,
  frame_gap: FrameGap,
) -> List<(F64, Crank, List<Attempt>?)> {
  var reports = List<Report>(), time = 0, angle = 270
  for (pause, stride) in [(1, 0)] + moves.flat_map(move => [move; 4]) {
    time += pause
    angle += stride
    reports.push(Report { time: F64(time), point: on_ring(F64(angle)), delay: F64(delay) })
  }

  var session = Session(Pattern.two), seen = List<(F64, Crank, List<Attempt>?)>()
  steady_frames(reports, gap: F64(frame_gap)).watch(edit session, limits, (now, latest) => {
    seen.push((now - F64(delay), latest.crank, latest.practice?.recent))
  })

  seen
}

test "whatever the hand does, a steady delay only makes everything that much later" (
  moves: List<(Pause, Stride)>,
  delay: Delay,
  sensitivity: Sensitivity,
  gap: FrameGap,
) {
  limits = bridge.thresholds(sensitivity)
  expect all_that_happens(moves, delay, limits, gap) == all_that_happens(moves, 0, limits, gap)
}

type ReportRate = Int where 60 <= it <= 250

// The delay swings smoothly from the first of `delays` to the second and back, every four seconds.
fn with_delays(reports: [Report], delays: (Int, Int)) -> List<Report> {
  reports.map(report => {
    share = (1.0 - (0.09 * report.time).to_radians().cos()) / 2.0
    Report { ..report, delay: F64(delays.0) + share * F64(delays.1 - delays.0) }
  })
}

test "a delay that changes slowly alters no buzz, mark, time or verdict" (
  pattern: Pattern,
  direction: Direction,
  sensitivity: Sensitivity,
  delays: (Delay, Delay),
  rate: ReportRate,
  gap: FrameGap,
) {
  limits = bridge.thresholds(sensitivity)
  for flick in [ordinary, hard] {
    flicker = Flicker { pattern, flick, sign: direction.sign }
    reports = flicker.reports(3, rate, overrun: 130)
    late = steady_frames(with_delays(reports, delays), gap: F64(gap)).play(pattern, limits: limits)
    prompt = steady_frames(reports, gap: F64(gap)).play(pattern, limits: limits)
    expect late.crank.turns.buzzes_begun == prompt.crank.turns.buzzes_begun
    expect late.practice?.recent == prompt.practice?.recent and late.practice?.attempted == 3
  }
}

test "a longer delay is followed too, and one that suddenly grows is a single silence" {
  (growth, buzzes) = each((30, 1), (100, 2), (1000, 2))
  speed = each(79, 82, 150)
  var reports = circling(speed, (20, 20))
  for edit report in reports[180..] { report.delay += F64(growth) }
  session = steady_frames(reports, phase: each(0.0, 8.0, 16.0)).play(Pattern.four)
  expect session.crank.turns.buzzes_begun == (if speed < 80 { 0 } else { buzzes })
}
