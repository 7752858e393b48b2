// Hands that tremble, as a pointer reports them in whole units. Times are in milliseconds.
import ./bridge { Sensitivity, Thresholds }
import ./flicks { Flick, Flicker, from_rest, hard, ordinary }
import ./geometry { Point }
import ./paths { Sway, Tremor, no_tremor, small_radius }
import ./pattern { Pattern }
import ./practice { Practice }
import ./session { Session, handle_radius }
import ./turns { Direction }

// Follows a path from time 0 to `end`, with a frame after each report, and calls `watch` after
// that.
fn follow(
  edit session: Session,
  limits: Thresholds,
  rate: Int,
  end: F64,
  path: fn(F64) -> Point,
  watch: fn(F64, Session),
) {
  session.take_hold(path(0.0), 0.0)
  var report = 1
  while F64(report * 1000) / F64(rate) <= end {
    time = F64(report * 1000) / F64(rate)
    session.move_to(path(time), time, limits)
    session.wait_until(time + 1.0, limits)
    watch(time, session)
    report += 1
  }
}

// How many buzzes a steady hand begins in ten seconds, after two laps of warming up.
fn steady_buzzes(limits: Thresholds, rate: Int, speed: F64, radius: F64, tremor: Tremor) -> Int {
  warm_up = 120_000.0 / speed.abs()
  var session = Session(none), earlier = 0
  follow(
    edit session,
    limits,
    rate,
    warm_up + 10_000.0,
    time => tremor.point_at(radius, speed * 0.006 * time, time),
    (time, now) => {
      if time <= warm_up { earlier = now.crank.turns.buzzes_begun }
    },
  )

  session.crank.turns.buzzes_begun - earlier
}

test "a trembling hand begins one buzz at most, between the thresholds or below them" {
  (sensitivity, speed, radius, size) = each(
    (5, 68.0, small_radius, 3.0),
    (9, 34.0, handle_radius, 3.0),
    (9, 34.0, small_radius, 2.0),
    (9, 25.0, small_radius, 3.0),
  )

  limits = bridge.thresholds(sensitivity)
  expect steady_buzzes(limits, each(60, 125), speed, radius, Tremor { size }) <= 1
}

type TremorTenths = Int where 0 <= it <= 30
type HertzTenths = Int where 40 <= it <= 120
type Radius = Int where 55 <= it <= 225
type ReportRate = Int where 60 <= it <= 500
type SteadySpeed = Int where 5 <= it <= 300
type Percent = Int where 0 <= it <= 100

// Each draw is also tried where it's likeliest to stutter: near the thresholds, on the small
// circle, and with the largest tremor.
test "no tremor makes a steady hand begin a second buzz" (
  sensitivity: Sensitivity,
  any_speed: SteadySpeed,
  share: Percent,
  direction: Direction,
  radius: Radius,
  size: TremorTenths,
  hertz: HertzTenths,
  sway: Sway,
  rate: ReportRate,
) {
  limits = bridge.thresholds(sensitivity)
  tremor = Tremor { size: F64(size) / 10.0, hertz: F64(hertz) / 10.0, sway }
  largest = Tremor { ..tremor, size: 3.0 }
  near_speed = F64(limits.stop - 10) + F64((limits.start - limits.stop + 20) * share) / 100.0
  for speed in [F64(any_speed), near_speed] {
    velocity = F64(direction.sign) * speed
    expect steady_buzzes(limits, rate, velocity, F64(radius), tremor) <= 1
    for per_second in [60, rate] {
      expect steady_buzzes(limits, per_second, velocity, small_radius, largest) <= 1
    }
  }
}

test "whatever pace a trembling hand keeps after a flick, the flick's buzz is its last" (
  sensitivity: Sensitivity,
  hertz: HertzTenths,
  sway: Sway,
) {
  limits = bridge.thresholds(sensitivity)
  tremor = Tremor { size: 3.0, hertz: F64(hertz) / 10.0, sway }
  flicker = from_rest(ordinary)
  for speed in 15..limits.start + 5 by 4 {
    warm_up = 120_000.0 / F64(speed)
    var session = Session(none), earlier = 0
    follow(
      edit session,
      limits,
      60,
      warm_up + 3000.0,
      time => {
        angle = F64(speed) * 0.006 * time + flicker.angle_at(max(time - warm_up, 0.0))
        tremor.point_at(small_radius, angle, time)
      },
      (time, now) => {
        if time <= warm_up + flicker.flick.duration { earlier = now.crank.turns.buzzes_begun }
      },
    )

    expect session.crank.turns.buzzes_begun == earlier
  }
}

test "a trembling hand that's well above the threshold buzzes, and one that's below both stops" (
  sensitivity: Sensitivity,
  hertz: HertzTenths,
  sway: Sway,
) {
  limits = bridge.thresholds(sensitivity)
  tremor = Tremor { size: 3.0, hertz: F64(hertz) / 10.0, sway }
  (slow, fast) = (F64(limits.stop - 1) * 0.006, F64(limits.start + 1) * 0.006)
  var session = Session(none)

  // After five seconds of warming up, the hand is fast for every other second.
  follow(
    edit session,
    limits,
    60,
    11_000.0,
    time => {
      since = max(time - 5000.0, 0.0)
      fast_time = 1000.0 * (since / 2000.0).floor() + min(since.floor_mod(2000.0), 1000.0)
      tremor.point_at(small_radius, slow * time + (fast - slow) * fast_time, time)
    },
    (time, now) => {
      if time > 5000.0 and time.floor_mod(1000.0) > 600.0 {
        expect now.crank.is_buzzing == (time.floor_mod(2000.0) > 1000.0)
      }
    },
  )
}

// Plays two laps to warm up and then six turns, and returns the practice once the last is judged.
fn play_six(flicker: Flicker, tremor: Tremor, sensitivity: Sensitivity) -> Practice {
  var session = Session(flicker.pattern)
  follow(
    edit session,
    bridge.thresholds(sensitivity),
    each(60, 125),
    8.0 * flicker.turn_time + 100.0,
    time => tremor.point_at(flicker.radius, flicker.angle_at(time), time),
    (_, _) => {},
  )

  session.practice else panic("there's no pattern")
}

const quick_four = Flicker {
  pattern: :four,
  flick: Flick { degrees: 45.0, duration: 100.0 },
  turn_time: 1200.0,
}

test "a trembling hand's flicks count on the small circle" {
  flicker = each(Flicker { pattern: each(Pattern.two, Pattern.three, Pattern.four) }, quick_four)
  small = Flicker { ..flicker, radius: small_radius }
  expect play_six(small, Tremor { size: 3.0 }, each(5, 9)).streak >= 6
}

test "quick flicks at each quarter count, and are marked where they began" {
  practice = play_six(quick_four, no_tremor, 5)
  expect practice.streak >= 6
  for attempt in practice.recent {
    for i, buzz in attempt.turn.buzzes { expect (buzz.from - 45 - (5 + 90 * i)).abs() <= 10 }
  }
}

// A bridge that allows for no tremor, and goes by the speed of the moment alone.
fn buzzes_plainly(was_buzzing: Bool, speed: Int, limits: Thresholds) -> Bool {
  speed > limits.start or (was_buzzing and speed >= limits.stop)
}

// After two laps, each buzz of the plain bridge has to be heard, and at most 20 ms later.
fn expect_prompt_buzzes(flicker: Flicker, limits: Thresholds, rate: Int) {
  var session = Session(none), due = List<F64>(), heard = List<F64>(), plain = false, real = false
  follow(
    edit session,
    limits,
    rate,
    4.0 * flicker.turn_time,
    time => no_tremor.point_at(flicker.radius, flicker.angle_at(time), time),
    (time, now) => {
      (was_plain, was_real) = (plain, real)
      plain = buzzes_plainly(plain, now.crank.speed, limits)
      real = now.crank.is_buzzing
      if time < 2.0 * flicker.turn_time { return }
      if plain and not was_plain { due.push(time) }
      if real and not was_real { heard.push(time) }
    },
  )

  expect heard.size == due.size
  for i, time in due { expect time <= heard[i] <= time + 20.0 }
}

test "the quick flicks are heard at most 20 ms after their speed passes the threshold" {
  flicker = Flicker { ..quick_four, radius: each(handle_radius, small_radius) }
  expect_prompt_buzzes(flicker, bridge.thresholds(each(1..10)), each(60, 125))
}

type TurnTime = Int where 1600 <= it <= 3000

test "so is any ordinary or hard flick" (
  pattern: Pattern,
  sensitivity: Sensitivity,
  turn_time: TurnTime,
  radius: Radius,
  rate: ReportRate,
) {
  for flick in [ordinary, hard] {
    for size in [small_radius, F64(radius)] {
      flicker = Flicker { pattern, flick, turn_time: F64(turn_time), radius: size }
      expect_prompt_buzzes(flicker, bridge.thresholds(sensitivity), rate)
    }
  }
}

test "an ordinary or hard flick is timed within 20 ms of when the hand passed the threshold" (
  pattern: Pattern,
  sensitivity: Sensitivity,
  direction: Direction,
  turn_time: TurnTime,
  radius: Radius,
  rate: ReportRate,
) {
  for flick in [ordinary, hard] {
    flicker = Flicker { pattern, flick, sign: direction.sign, turn_time: F64(turn_time) }
    for (size, per_second) in [(small_radius, 60), (F64(radius), rate)] {
      sized = Flicker { ..flicker, radius: size }
      expect_true_times(sized, no_tremor, sensitivity, per_second)
    }
  }
}

test "so is a trembling hand's, at the beat's slowest and fastest" (
  hertz: HertzTenths,
  sway: Sway,
) {
  tremor = Tremor { size: 3.0, hertz: F64(hertz) / 10.0, sway }
  for pattern in Pattern.all {
    for turn_time in [1200.0, 3000.0] {
      expect_true_times(Flicker { pattern, turn_time }, tremor, 5, 60)
    }
  }
}

// Compares the times of the buzzes in the last two of five laps with what the hand really did.
fn expect_true_times(flicker: Flicker, tremor: Tremor, sensitivity: Sensitivity, rate: Int) {
  limits = bridge.thresholds(sensitivity)
  var session = Session(flicker.pattern)
  follow(
    edit session,
    limits,
    rate,
    5.0 * flicker.turn_time + 100.0,
    time => tremor.point_at(flicker.radius, F64(flicker.sign) * flicker.angle_at(time), time),
    (_, _) => {},
  )

  recent = session.practice?.recent else []
  for lap, attempt in recent[recent.size - 2..] {
    // An ordinary flick can be too slow to buzz at the lowest sensitivities.
    expect sensitivity < 3 or attempt.verdict == :counted
    for buzz in attempt.turn.buzzes {
      strokes = flicker.pattern.strokes
      began = (F64(3 + lap) + F64(buzz.from * strokes / 360) / F64(strokes)) * flicker.turn_time
      passed = flicker.passed_speed_when(limits.start, began + 200.0) else panic("it's too gentle")
      expect F64(buzz.time).is_near(passed, 20.0)
    }
  }
}

type Wait = Int where 0 <= it <= 400

test "a hand that stops dead rings for at most 60 ms after its speed has fallen" (
  sensitivity: Sensitivity,
  share: Percent,
  wait: Wait,
  rate: ReportRate,
) {
  limits = bridge.thresholds(sensitivity)
  speed = F64(limits.stop) + 1.5 * F64(share)

  // The hand warms up at 30 turns a minute, and flicks into its last speed.
  flicker = from_rest(hard)
  var session = Session(none)
  end = 4050.0 + F64(wait)
  follow(
    edit session,
    limits,
    rate,
    end,
    time => {
      since = max(time - 4000.0, 0.0)
      angle = 0.18 * (time - since) + speed * 0.006 * since + flicker.angle_at(since)
      no_tremor.point_at(small_radius, angle, time)
    },
    (_, _) => {},
  )

  // The stop can't show in the speed until the pointer has been silent for 50 ms.
  var fell_at = end, plain = true
  for frame in 1..=20 {
    time = end + F64(frame) * 1000.0 / 60.0
    session.wait_until(time, limits)
    if plain { fell_at = time }
    if frame >= 3 { plain = buzzes_plainly(plain, session.crank.speed, limits) }
    if time + 1000.0 / 60.0 > fell_at + 60.0 { expect not session.crank.is_buzzing }
  }
}

test "the chart shows each of a trembling hand's buzzes from one threshold to the other" {
  limits = bridge.thresholds(each(5, 9))
  var session = Session(none)
  follow(
    edit session,
    limits,
    each(60, 125),
    6000.0,
    time => Tremor { size: 3.0 }.point_at(small_radius, quick_four.angle_at(time), time),
    (_, _) => {},
  )

  samples = session.log.samples
  expect session.log.buzzes().size >= 13
  for i in 1..samples.size {
    if samples[i].is_buzzing == samples[i - 1].is_buzzing { continue }
    speed = samples[i].speed
    expect if samples[i].is_buzzing { speed > limits.start } else { speed < limits.stop }
  }
}
