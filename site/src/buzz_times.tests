// When a buzz is heard, when it ends, and the time that it's given. Times are in milliseconds.
import ./bridge { Sensitivity, Thresholds }
import ./feeds { Feed, frame_after_each, frame_time, reports_at, times_until, without_frames }
import ./flicks { Flick, Flicker, from_rest, hard, ordinary, quick_four }
import ./paths { HertzTenths, Sway, Tremor, no_tremor, small_radius }
import ./pattern { Pattern }
import ./session { Session, handle_radius }
import ./turns { Direction }

// The hand's true speed over the last 60 ms, in whole turns a minute. It's taken to have stood
// still before `since`.
fn speed_at(flicker: Flicker, time: F64, since: F64 = -F64.infinity()) -> F64 {
  ((flicker.angle_at(time) - flicker.angle_at(max(time - 60.0, since))) / 0.36).round()
}

// The page's time when the first buzz sounds, and the session once the feed is over.
fn first_heard(feed: Feed, limits: Thresholds) -> (F64, Session) {
  var session = Session(none), heard_at: F64? = none
  feed.watch(edit session, limits, (now, latest) => {
    if heard_at is none and latest.crank.is_buzzing { heard_at = now }
  })

  (heard_at else panic("it never buzzed"), session)
}

test "a buzz sounds at the first report that takes the last 60 ms above the threshold" {
  flicker = Flicker { pattern: :four, flick: each(Flick { ..ordinary, degrees: 55.0 }, hard) }
  limits = bridge.thresholds(each(1..10))

  // The flick starts 100 ms after the hand takes hold.
  times = times_until(290.0, 100)
  feed = without_frames(reports_at(times, time => flicker.point_at(time - 100.0)))
  (heard_at, _) = first_heard(feed, limits)
  expect times.first_where(time => speed_at(flicker, time - 100.0) > F64(limits.start)) == heard_at
}

test "a flick from a standstill sounds as soon as its reports show that it's fast enough" {
  // With no pace to add to, an ordinary flick needs a sensitivity of 3.
  flicker = from_rest(each(ordinary, hard))
  limits = bridge.thresholds(each(3..10))

  // The frames come all along, but the pointer is silent from the press until it moves.
  phase = each(1.0, 6.0, 11.0, 16.0)
  times = List.filled_by(10, i => F64(i) * frame_time + phase)
  feed = Feed {
    reports: reports_at([-500.0] + times, time => flicker.point_at(time)),
    frames: List.filled_by(40, i => F64(i - 30) * frame_time + phase + 4.0),
  }

  (heard_at, session) = first_heard(feed, limits)
  sounding = times.find_last_where(time => time <= heard_at) else panic("it buzzed at rest")
  expect speed_at(flicker, times[sounding]) > F64(limits.start)

  // Nothing says when the move up to the first report was made, so that one needn't count.
  for time in times[..sounding] {
    expect speed_at(flicker, time, since: phase) <= F64(limits.start)
  }

  buzz = session.crank.turns.current.buzzes[0]
  passed = flicker.passed_speed_when(limits.start, 200.0) else panic("the flick is too gentle")
  expect F64(buzz.from - 45).is_near(flicker.angle_at(passed), 10.0)
  expect F64(buzz.time).is_near(passed, 20.0)
}

// A bridge that allows for no tremor, and goes by the speed of the moment alone.
fn buzzes_plainly(was_buzzing: Bool, speed: Int, limits: Thresholds) -> Bool {
  speed > limits.start or (was_buzzing and speed >= limits.stop)
}

// After two laps, each buzz of the plain bridge has to be heard, and at most 20 ms later.
fn expect_prompt_buzzes(flicker: Flicker, limits: Thresholds, rate: Int) {
  feed = frame_after_each(flicker.trembling(no_tremor, 4.0 * flicker.turn_time, rate))
  var session = Session(none), due = List<F64>(), heard = List<F64>(), plain = false, real = false
  feed.watch(edit session, limits, (now, latest) => {
    (was_plain, was_real) = (plain, real)
    plain = buzzes_plainly(plain, latest.crank.speed, limits)
    real = latest.crank.is_buzzing
    if now < 2.0 * flicker.turn_time { return }
    if plain and not was_plain { due.push(now) }
    if real and not was_real { heard.push(now) }
  })

  expect heard.size == due.size
  for i, time in due { expect time <= heard[i] <= time + 20.0 }
}

test "the quick flicks are heard at most 20 ms after their speed passes the threshold" {
  flicker = Flicker { ..quick_four, radius: each(handle_radius, small_radius) }
  expect_prompt_buzzes(flicker, bridge.thresholds(each(1..10)), each(60, 125))
}

type TurnTime = Int where 1600 <= it <= 3000
type Radius = Int where 55 <= it <= 225
type ReportRate = Int where 60 <= it <= 500

test "so is any ordinary or hard flick" (
  pattern: Pattern,
  sensitivity: Sensitivity,
  turn_time: TurnTime,
  radius: Radius,
  rate: ReportRate,
) {
  for flick in [ordinary, hard] {
    for size in [small_radius, F64(radius)] {
      flicker = Flicker { pattern, flick, turn_time: F64(turn_time), radius: size }
      expect_prompt_buzzes(flicker, bridge.thresholds(sensitivity), rate)
    }
  }
}

test "an ordinary or hard flick is timed within 20 ms of when the hand passed the threshold" (
  pattern: Pattern,
  sensitivity: Sensitivity,
  direction: Direction,
  turn_time: TurnTime,
  radius: Radius,
  rate: ReportRate,
) {
  for flick in [ordinary, hard] {
    flicker = Flicker { pattern, flick, sign: direction.sign, turn_time: F64(turn_time) }
    for (size, per_second) in [(small_radius, 60), (F64(radius), rate)] {
      sized = Flicker { ..flicker, radius: size }
      expect_true_times(sized, no_tremor, sensitivity, per_second)
    }
  }
}

test "so is a trembling hand's, at the beat's slowest and fastest" (
  hertz: HertzTenths,
  sway: Sway,
) {
  tremor = Tremor { size: 3.0, hertz: F64(hertz) / 10.0, sway }
  for pattern in Pattern.all {
    for turn_time in [1200.0, 3000.0] {
      expect_true_times(Flicker { pattern, turn_time }, tremor, 5, 60)
    }
  }
}

// Compares the times of the buzzes in the last two of five laps with what the hand really did.
fn expect_true_times(flicker: Flicker, tremor: Tremor, sensitivity: Sensitivity, rate: Int) {
  limits = bridge.thresholds(sensitivity)
  feed = frame_after_each(flicker.trembling(tremor, 5.0 * flicker.turn_time + 100.0, rate))
  recent = feed.play(flicker.pattern, limits: limits).practice?.recent else []
  for lap, attempt in recent[recent.size - 2..] {
    // An ordinary flick can be too slow to buzz at the lowest sensitivities.
    expect sensitivity < 3 or attempt.verdict == :counted
    for buzz in attempt.turn.buzzes {
      strokes = flicker.pattern.strokes
      began = (F64(3 + lap) + F64(buzz.from * strokes / 360) / F64(strokes)) * flicker.turn_time
      passed = flicker.passed_speed_when(limits.start, began + 200.0) else panic("it's too gentle")
      expect F64(buzz.time).is_near(passed, 20.0)
    }
  }
}

type Percent = Int where 0 <= it <= 100
type Wait = Int where 0 <= it <= 400

test "a hand that stops dead rings for at most 60 ms after its speed has fallen" (
  sensitivity: Sensitivity,
  share: Percent,
  wait: Wait,
  rate: ReportRate,
) {
  limits = bridge.thresholds(sensitivity)
  speed = F64(limits.stop) + 1.5 * F64(share)

  // The hand warms up at 30 turns a minute, and flicks into its last speed.
  flicker = from_rest(hard)
  end = 4050.0 + F64(wait)
  reports = reports_at(times_until(end, rate), time => {
    since = max(time - 4000.0, 0.0)
    angle = 0.18 * (time - since) + speed * 0.006 * since + flicker.angle_at(since)
    no_tremor.point_at(small_radius, angle, time)
  })

  var session = frame_after_each(reports).play(none, limits: limits), fell_at = end, plain = true
  silence = Feed { reports: [], frames: List.filled_by(20, i => end + F64(i + 1) * frame_time) }
  silence.watch(edit session, limits, (now, latest) => {
    if plain { fell_at = now }

    // The stop can't show in the speed until the third frame, after 50 ms of silence.
    if now >= silence.frames[2] { plain = buzzes_plainly(plain, latest.crank.speed, limits) }
    if now + frame_time > fell_at + 60.0 { expect not latest.crank.is_buzzing }
  })
}
