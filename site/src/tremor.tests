// Hands that tremble, as a pointer reports them in whole units. Times are in milliseconds.
import math { tau }
import ./bridge { Thresholds }
import ./geometry { Point, polar }
import ./session { Session, handle_radius, pad_center }

const small_radius = 55.0

// A sine wave from side to side, `size` either way.
data Tremor { size: F64, hertz: F64 = 8.0 }

// The report of a hand that's `angle` degrees round a circle in the middle of the pad.
fn Tremor.report(self, radius: F64, angle: F64, time: F64) -> Point {
  swing = @size * (tau * @hertz * time / 1000.0).sin()
  point = pad_center + polar(radius, angle) + Point { x: swing }
  Point { x: point.x.round(), y: point.y.round() }
}

// Follows a path from time 0 to `end`, with a frame after each report, and calls `watch` after
// that.
fn follow(
  edit session: Session,
  limits: Thresholds,
  rate: Int,
  end: F64,
  path: fn(F64) -> Point,
  watch: fn(F64, Session),
) {
  session.take_hold(path(0.0), 0.0)
  var report = 1
  while F64(report * 1000) / F64(rate) <= end {
    time = F64(report * 1000) / F64(rate)
    session.move_to(path(time), time, limits)
    session.wait_until(time + 1.0, limits)
    watch(time, session)
    report += 1
  }
}

// How many buzzes a steady hand begins in ten seconds, after two laps of warming up.
fn steady_buzzes(limits: Thresholds, rate: Int, speed: F64, radius: F64, tremor: Tremor) -> Int {
  warm_up = 120_000.0 / speed.abs()
  var session = Session(none), earlier = 0
  follow(
    edit session,
    limits,
    rate,
    warm_up + 10_000.0,
    time => tremor.report(radius, speed * 0.006 * time, time),
    (time, now) => {
      if time <= warm_up { earlier = now.crank.turns.buzzes_begun }
    },
  )

  session.crank.turns.buzzes_begun - earlier
}

test "a trembling hand begins one buzz at most, between the thresholds or below them" {
  (sensitivity, speed, radius, size) = each(
    (5, 68.0, small_radius, 3.0),
    (9, 34.0, handle_radius, 3.0),
    (9, 34.0, small_radius, 2.0),
    (9, 25.0, small_radius, 3.0),
  )

  limits = bridge.thresholds(sensitivity)
  expect steady_buzzes(limits, each(60, 125), speed, radius, Tremor { size }) <= 1
}
