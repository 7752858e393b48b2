// Hands that tremble, as a pointer reports them in whole units. Times are in milliseconds.
import ./bridge { Sensitivity, Thresholds }
import ./feeds { frame_after_each, reports_at, times_until, without_frames }
import ./flicks { Flicker, from_rest, ordinary, quick_four }
import ./geometry { Point }
import ./paths { HertzTenths, Sway, Tremor, no_tremor, small_radius }
import ./pattern { Pattern }
import ./practice { Practice }
import ./session { Session, handle_radius }
import ./turns { Direction }

// How many buzzes begin after `warm_up`, for a hand that follows `path` from time 0 to `end`.
fn buzzes_after(
  warm_up: F64,
  end: F64,
  limits: Thresholds,
  rate: Int,
  path: fn(F64) -> Point,
) -> Int {
  reports = reports_at(times_until(end, rate), path)
  warmed = reports.partition_point(report => report.time <= warm_up)
  var session = frame_after_each(reports[..warmed]).play(none, limits: limits)
  earlier = session.crank.turns.buzzes_begun
  frame_after_each(reports[warmed..]).play_in(edit session, limits: limits)
  session.crank.turns.buzzes_begun - earlier
}

// How many buzzes a steady hand begins in ten seconds, after two laps of warming up.
fn steady_buzzes(limits: Thresholds, rate: Int, speed: F64, radius: F64, tremor: Tremor) -> Int {
  warm_up = 120_000.0 / speed.abs()
  buzzes_after(warm_up, warm_up + 10_000.0, limits, rate, time => {
    tremor.point_at(radius, speed * 0.006 * time, time)
  })
}

test "a trembling hand begins one buzz at most, between the thresholds or below them" {
  (sensitivity, speed, radius, size) = each(
    (5, 68.0, small_radius, 3.0),
    (9, 34.0, handle_radius, 3.0),
    (9, 34.0, small_radius, 2.0),
    (9, 25.0, small_radius, 3.0),
  )

  limits = bridge.thresholds(sensitivity)
  expect steady_buzzes(limits, each(60, 125), speed, radius, Tremor { size }) <= 1
}

// Halfway between the thresholds is where the least tremor would reach them both.
test "a tremor of a pixel either way doesn't make a buzz stutter on the dial's ring" {
  limits = bridge.thresholds(each(1..10))
  tremor = Tremor { size: 1.0, hertz: F64(each(4..=12)) }
  reports = reports_at(times_until(4000.0, 60), time => {
    // A flick of 30 degrees sets off the buzz.
    angle = F64(limits.start + limits.stop) / 2.0 * 0.006 * time + min(time, 60.0) / 2.0
    tremor.point_at(handle_radius, angle, time)
  })

  var session = Session(none)
  without_frames(reports)
    .watch(edit session, limits, (now, latest) => { expect now < 60.0 or latest.crank.is_buzzing })

  expect session.crank.turns.buzzes_begun == 1
}

type TremorTenths = Int where 0 <= it <= 30
type Radius = Int where 55 <= it <= 225
type ReportRate = Int where 60 <= it <= 500
type SteadySpeed = Int where 5 <= it <= 300
type Percent = Int where 0 <= it <= 100

// Each draw is also tried where it's likeliest to stutter: near the thresholds, on the small
// circle, and with the largest tremor.
test "no tremor makes a steady hand begin a second buzz" (
  sensitivity: Sensitivity,
  any_speed: SteadySpeed,
  share: Percent,
  direction: Direction,
  radius: Radius,
  size: TremorTenths,
  hertz: HertzTenths,
  sway: Sway,
  rate: ReportRate,
) {
  limits = bridge.thresholds(sensitivity)
  tremor = Tremor { size: F64(size) / 10.0, hertz: F64(hertz) / 10.0, sway }
  largest = Tremor { ..tremor, size: 3.0 }
  near_speed = F64(limits.stop - 10) + F64((limits.start - limits.stop + 20) * share) / 100.0
  for speed in [F64(any_speed), near_speed] {
    velocity = F64(direction.sign) * speed
    expect steady_buzzes(limits, rate, velocity, F64(radius), tremor) <= 1
    for per_second in [60, rate] {
      expect steady_buzzes(limits, per_second, velocity, small_radius, largest) <= 1
    }
  }
}

test "whatever pace a trembling hand keeps after a flick, the flick's buzz is its last" (
  sensitivity: Sensitivity,
  hertz: HertzTenths,
  sway: Sway,
) {
  limits = bridge.thresholds(sensitivity)
  tremor = Tremor { size: 3.0, hertz: F64(hertz) / 10.0, sway }
  flicker = from_rest(ordinary)
  for speed in 15..limits.start + 5 by 4 {
    flick_time = 120_000.0 / F64(speed)
    later_buzzes = buzzes_after(
      flick_time + ordinary.duration,
      flick_time + 3000.0,
      limits,
      60,
      time => {
        angle = F64(speed) * 0.006 * time + flicker.angle_at(max(time - flick_time, 0.0))
        tremor.point_at(small_radius, angle, time)
      },
    )

    expect later_buzzes == 0
  }
}

test "a trembling hand that's well above the threshold buzzes, and one that's below both stops" (
  sensitivity: Sensitivity,
  hertz: HertzTenths,
  sway: Sway,
) {
  limits = bridge.thresholds(sensitivity)
  tremor = Tremor { size: 3.0, hertz: F64(hertz) / 10.0, sway }
  (slow, fast) = (F64(limits.stop - 1) * 0.006, F64(limits.start + 1) * 0.006)

  // After five seconds of warming up, the hand is fast for every other second.
  reports = reports_at(times_until(11_000.0, 60), time => {
    since = max(time - 5000.0, 0.0)
    fast_time = 1000.0 * (since / 2000.0).floor() + min(since.floor_mod(2000.0), 1000.0)
    tremor.point_at(small_radius, slow * time + (fast - slow) * fast_time, time)
  })

  var session = Session(none)
  frame_after_each(reports).watch(edit session, limits, (now, latest) => {
    if now > 5000.0 and now.floor_mod(1000.0) > 600.0 {
      expect latest.crank.is_buzzing == (now.floor_mod(2000.0) > 1000.0)
    }
  })
}

// Plays two laps to warm up and then six turns, and returns the practice once the last is judged.
fn practice_with(tremor: Tremor, flicker: Flicker, sensitivity: Sensitivity) -> Practice {
  reports = flicker.trembling(tremor, 8.0 * flicker.turn_time + 100.0, each(60, 125))
  session = frame_after_each(reports).play(flicker.pattern, limits: bridge.thresholds(sensitivity))
  session.practice else panic("there's no pattern")
}

test "a trembling hand's flicks count on the small circle" {
  flicker = each(Flicker { pattern: each(Pattern.two, Pattern.three, Pattern.four) }, quick_four)
  small = Flicker { ..flicker, radius: small_radius }
  expect practice_with(Tremor { size: 3.0 }, small, each(5, 9)).run >= 6
}

test "quick flicks at each quarter count, and are marked where they began" {
  practice = practice_with(no_tremor, quick_four, 5)
  expect practice.run >= 6
  for attempt in practice.recent {
    for i, buzz in attempt.turn.buzzes { expect (buzz.from - 45 - (5 + 90 * i)).abs() <= 10 }
  }
}

test "the chart shows each of a trembling hand's buzzes from one threshold to the other" {
  limits = bridge.thresholds(each(5, 9))
  small = Flicker { ..quick_four, radius: small_radius }
  reports = small.trembling(Tremor { size: 3.0 }, 6000.0, each(60, 125))
  session = frame_after_each(reports).play(none, limits: limits)
  samples = session.log.samples
  expect session.log.buzzes().size >= 13
  for i in 1..samples.size {
    if samples[i].is_buzzing == samples[i - 1].is_buzzing { continue }
    speed = samples[i].speed
    expect if samples[i].is_buzzing { speed > limits.start } else { speed < limits.stop }
  }
}
