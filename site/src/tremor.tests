// Hands that tremble, as a pointer reports them in whole units. Times are in milliseconds.
import ./bridge { Sensitivity, Thresholds }
import ./flicks { Flicker }
import ./geometry { Point, polar }
import ./session { Session, handle_radius, pad_center }
import ./turns { Bearing, Direction }

const small_radius = 55.0

// Which way a tremor goes: toward a bearing and back, with the circle, or round a loop of its own.
type Sway = straight(Bearing) | along_rim | across_rim | looping(Direction)

// A sine wave, `size` either way.
data Tremor { size: F64, hertz: F64 = 8.0, sway: Sway = :straight(90) }

// The report of a hand that's `angle` degrees round a circle in the middle of the pad.
fn Tremor.report(self, radius: F64, angle: F64, time: F64) -> Point {
  phase = 0.36 * @hertz * time
  swing = @size * phase.to_radians().sin()
  offset = match @sway {
    :straight(bearing) => polar(swing, F64(bearing))
    :along_rim => polar(swing, angle + 90.0)
    :across_rim => polar(swing, angle)
    :looping(direction) => polar(@size, F64(direction.sign) * phase)
  }

  point = pad_center + polar(radius, angle) + offset
  Point { x: point.x.round(), y: point.y.round() }
}

// Follows a path from time 0 to `end`, with a frame after each report, and calls `watch` after
// that.
fn follow(
  edit session: Session,
  limits: Thresholds,
  rate: Int,
  end: F64,
  path: fn(F64) -> Point,
  watch: fn(F64, Session),
) {
  session.take_hold(path(0.0), 0.0)
  var report = 1
  while F64(report * 1000) / F64(rate) <= end {
    time = F64(report * 1000) / F64(rate)
    session.move_to(path(time), time, limits)
    session.wait_until(time + 1.0, limits)
    watch(time, session)
    report += 1
  }
}

// How many buzzes a steady hand begins in ten seconds, after two laps of warming up.
fn steady_buzzes(limits: Thresholds, rate: Int, speed: F64, radius: F64, tremor: Tremor) -> Int {
  warm_up = 120_000.0 / speed.abs()
  var session = Session(none), earlier = 0
  follow(
    edit session,
    limits,
    rate,
    warm_up + 10_000.0,
    time => tremor.report(radius, speed * 0.006 * time, time),
    (time, now) => {
      if time <= warm_up { earlier = now.crank.turns.buzzes_begun }
    },
  )

  session.crank.turns.buzzes_begun - earlier
}

test "a trembling hand begins one buzz at most, between the thresholds or below them" {
  (sensitivity, speed, radius, size) = each(
    (5, 68.0, small_radius, 3.0),
    (9, 34.0, handle_radius, 3.0),
    (9, 34.0, small_radius, 2.0),
    (9, 25.0, small_radius, 3.0),
  )

  limits = bridge.thresholds(sensitivity)
  expect steady_buzzes(limits, each(60, 125), speed, radius, Tremor { size }) <= 1
}

type TremorTenths = Int where 0 <= it <= 30
type HertzTenths = Int where 40 <= it <= 120
type Radius = Int where 55 <= it <= 225
type ReportRate = Int where 60 <= it <= 500
type SteadySpeed = Int where 5 <= it <= 300
type Percent = Int where 0 <= it <= 100

// Each draw is also tried where it's likeliest to stutter: near the thresholds, on the small
// circle, and with the largest tremor.
test "no tremor makes a steady hand begin a second buzz" (
  sensitivity: Sensitivity,
  any_speed: SteadySpeed,
  share: Percent,
  direction: Direction,
  radius: Radius,
  size: TremorTenths,
  hertz: HertzTenths,
  sway: Sway,
  rate: ReportRate,
) {
  limits = bridge.thresholds(sensitivity)
  tremor = Tremor { size: F64(size) / 10.0, hertz: F64(hertz) / 10.0, sway }
  largest = Tremor { ..tremor, size: 3.0 }
  near_speed = F64(limits.stop - 10) + F64((limits.start - limits.stop + 20) * share) / 100.0
  for speed in [F64(any_speed), near_speed] {
    velocity = F64(direction.sign) * speed
    expect steady_buzzes(limits, rate, velocity, F64(radius), tremor) <= 1
    for per_second in [60, rate] {
      expect steady_buzzes(limits, per_second, velocity, small_radius, largest) <= 1
    }
  }
}

test "whatever pace a trembling hand keeps after a flick, the flick's buzz is its last" (
  sensitivity: Sensitivity,
  hertz: HertzTenths,
  sway: Sway,
) {
  limits = bridge.thresholds(sensitivity)
  tremor = Tremor { size: 3.0, hertz: F64(hertz) / 10.0, sway }

  // This hand has no pace of its own to speak of, and flicks at time 0.
  flicker = Flicker { pattern: :two, turn_time: 1e9 }
  for speed in 15..limits.start + 5 by 4 {
    warm_up = 120_000.0 / F64(speed)
    var session = Session(none), earlier = 0
    follow(
      edit session,
      limits,
      60,
      warm_up + 3000.0,
      time => {
        angle = F64(speed) * 0.006 * time + flicker.angle_at(max(time - warm_up, 0.0))
        tremor.report(small_radius, angle, time)
      },
      (time, now) => {
        if time <= warm_up + flicker.flick.duration { earlier = now.crank.turns.buzzes_begun }
      },
    )

    expect session.crank.turns.buzzes_begun == earlier
  }
}
