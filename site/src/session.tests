import random
import ./bridge { Sensitivity }
import ./feeds { Report, frame_after_each, reports_at, rounded, times_until, without_frames }
import ./flicks { Flick, Flicker, hard, ordinary }
import ./geometry { polar }
import ./helpers { expect_marks_near }
import ./paths { on_ring }
import ./practice { Attempt }
import ./turns { Bearing, Direction }

const turn_time = 2000.0

// Plays ten turns as a person might: off center, on a drifting oval, with a tremor, and through a
// mouse that reports at uneven times. Each flick adds `flick` degrees over 110 ms.
fn play_roughly(pattern: Pattern, seed: Int, flick: F64) -> Session {
  var rng = random.new(seed), session = Session(pattern), time = 0.0
  strokes = F64(pattern.strokes)
  stroke_time = turn_time / strokes
  while time < 10.0 * turn_time {
    flicks = (time / stroke_time).floor() + min(time.floor_mod(stroke_time) / 110.0, 1.0)
    on_circle = polar(80.0, (360.0 - strokes * flick) * time / turn_time + flicks * flick)
    center = Point { x: 150.0 + 0.01 * time, y: 300.0 - 0.005 * time }
    tremor = Point { x: rng.float() - 0.5, y: rng.float() - 0.5 } * 3.0
    point = center + Point { x: on_circle.x * 1.15, y: on_circle.y } + tremor
    if time == 0.0 { session.take_hold(point, time) }
    session.move_to(point, time, bridge.thresholds(5))
    session.wait_until(time + 4.0, bridge.thresholds(5))
    time += 6.0 + 12.0 * rng.float()
  }

  session
}

test "every whole turn of a rough but rhythmic hand counts" {
  session = play_roughly(each(Pattern.two, Pattern.three, Pattern.four), each(0..8), 55.0)
  expect session.practice?.attempted == 9
  expect session.practice?.streak == 9
}

test "a rough hand that never flicks never buzzes" {
  session = play_roughly(:two, each(0..8), 0.0)
  expect session.crank.turns.buzzes_begun == 0
  expect session.practice?.attempted == 9 and session.practice?.counted == 0
}

test "scrubbing back and forth buzzes, but never makes a whole turn" {
  var session = Session(Pattern.two)
  session.take_hold(on_ring(0.0), 0.0)
  for frame in 1..600 {
    point = on_ring(150.0 * (F64(frame) / 10.0).sin())
    session.move_to(point, F64(frame * 16), bridge.thresholds(5))
  }

  expect session.crank.turns.buzzes_begun > 10
  expect session.practice?.attempted == 0
}

test "wide, steady circles are found and scored, though the hand fidgeted first" {
  center = pad_center + Point { x: 30.0 }
  spot = center + polar(150.0, 0.0)
  var session = Session(Pattern.two), fidgeted_turns = 0
  session.take_hold(spot, 0.0)
  for frame in -200..=720 {
    time = F64(frame) * 1000.0 / 60.0
    fidget = Point { x: (time / 150.0).sin(), y: (time / 200.0).sin() } * 30.0
    point = if frame < 0 { spot + fidget } else { center + polar(150.0, 0.18 * time) }
    session.move_to(point, time + 4000.0, bridge.thresholds(5))
    if frame == 0 { fidgeted_turns = session.practice?.attempted else 0 }
  }

  // The first of the six laps is the lead-in.
  expect session.practice?.attempted == fidgeted_turns + 5
  expect session.practice?.recent.all(attempt => attempt.turn.buzzes.is_empty()) == true
  expect session.hand is some(hand) and hand.circle.center.distance_to(center) < 1.0
}

fn play(flicker: Flicker, turns: Int, overrun: Int = 0) -> Session {
  without_frames(flicker.reports(turns, each(60, 125), overrun: overrun)).play(flicker.pattern)
}

// Plays on until the sixth turn's verdict is due.
fn play_six(flicker: Flicker) -> Practice {
  play(flicker, 6, overrun: 130).practice else panic("there's no pattern")
}

test "flicks at each quarter count, in either direction" {
  practice = play_six(Flicker { pattern: :four, sign: each(1, -1) })
  expect_marks_near(practice, [8, 98, 188, 278])
  expect practice.counted == 6
}

test "flicks at each quarter count near the pad's edges, once the circle is found" {
  (x, y, radius) = each((260.0, 337.0, 78.0), (410.0, 225.0, 78.0), (65.0, 65.0, 55.0))
  flicker = Flicker { pattern: :four, center: Point { x, y }, radius }
  press = Report { time: 0.0, point: flicker.point_at(0.0) }
  moves = flicker.reports(7, each(60, 125), overrun: 130)
  session = without_frames([press] + rounded(moves)).play(Pattern.four)
  expect (session.practice?.streak else 0) >= 6
}

test "a turn that's let go at the first report past the line counts, and is part of the run" {
  var session = play(Flicker { pattern: :four }, 6)
  session.let_go()
  expect session.practice?.counted == 6 and session.practice?.longest_streak == 6
}

test "flicks in the gaps between the sectors are all strays" {
  practice = play_six(Flicker { pattern: :four, first: 35.0 })
  expect practice.counted == 0
  expect_marks_near(practice, [43, 133, 223, 313])
  for attempt in practice.recent {
    expect not attempt.turn.buzzes.any(buzz => Pattern.four.has_sector_at(buzz.from))
  }
}

test "flicks a little past the middles of their sectors count" {
  practice = play_six(Flicker { pattern: :two, first: 15.0 })
  expect_marks_near(practice, [23, 203])
  expect practice.counted == 6
}

test "flicks that start short of their sectors don't count, though they're heard inside them" {
  practice = play_six(Flicker { pattern: :two, first: 120.0 })
  expect practice.counted == 0
  expect_marks_near(practice, [128, 308])
}

test "hard flicks at each third count" {
  practice = play_six(Flicker { pattern: :three, flick: hard })
  expect_marks_near(practice, [4, 124, 244])
  expect practice.counted == 6
}

test "a flick that carries the hand over the line counts in the turn where it started" {
  practice = play_six(Flicker { pattern: :four, flick: hard, first: 10.0 })
  expect_marks_near(practice, [14, 104, 194, 284])
  expect practice.counted == 6
}

test "a verdict comes within 0.15 seconds and stays, whether the hand stops, goes on or turns back" {
  var session = play(Flicker { pattern: :two }, 1)
  hand = copy session.hand else panic("the hand let go")
  shown = session.earlier_turns()[0]
  degrees_per_frame = each(0.0, 3.0, 12.0, -3.0, -15.0)

  // The line was crossed at most one frame ago, and nine frames are 0.15 seconds.
  for frame in 1..=20 {
    time = hand.time() + F64(frame) * 1000.0 / 60.0
    point = on_ring(F64(hand.bearing()) + degrees_per_frame * F64(frame))
    if degrees_per_frame != 0.0 { session.move_to(point, time, bridge.thresholds(5)) }
    session.wait_until(time, bridge.thresholds(5))
    if frame >= 8 {
      expect session.practice?.recent == [Attempt { number: 1, turn: shown, verdict: :counted }]
    }
  }
}

// Compares each turn that's judged with what the hand really did, once the dial has had two laps to
// find the circle. A turn has to have the next buzzes that were heard, each marked between its own
// lines, and within 10 degrees of where the hand went above the threshold.
fn expect_true_marks(flicker: Flicker, limits: Thresholds, rate: Int, is_rounded: Bool = false) {
  exact = flicker.reports(5, rate)
  feed = without_frames(if is_rounded { rounded(exact) } else { exact })
  var session = Session(flicker.pattern), is_buzzing = false, attempted = 0
  var onsets = List<F64?>(), marked = List<Int>(), turns = 0
  feed.watch(edit session, limits, (time, latest) => {
    was_buzzing = replace(edit is_buzzing, latest.crank.is_buzzing)
    if is_buzzing and not was_buzzing { onsets.push(flicker.passed_speed_at(limits.start, time)) }

    attempted_before = replace(edit attempted, latest.practice?.attempted else 0)
    laps = ((flicker.angle_at(time) + 46.0) / 360.0).floor()
    if laps < 3.0 or attempted == attempted_before { return }
    turns += 1
    attempt = latest.practice?.recent.last() else panic("no turn was kept")
    for buzz in attempt.turn.buzzes {
      onset = onsets[buzz.number] else panic("it buzzed below the threshold")
      error = 360.0 * (laps - 1.0) + F64(buzz.from - 45) - onset
      expect error.abs() <= 10.0
      expect buzz.from >= 0
      marked.push(buzz.number)
    }
  })

  expect turns >= 2
  expect marked == List.filled_by(marked.size, i => marked[0] + i)
}

type FlickDegrees = Int where 15 <= it <= 85
type FlickDuration = Int where 40 <= it <= 300
type TurnTime = Int where 1600 <= it <= 3000
type Radius = Int where 40 <= it <= 200
type ReportRate = Int where 60 <= it <= 1000

test "any flick on any steady circle is marked where it passed the threshold" (
  pattern: Pattern,
  degrees: FlickDegrees,
  duration: FlickDuration,
  first: Bearing,
  direction: Direction,
  lap_time: TurnTime,
  offset: (i8, i8),
  radius: Radius,
  rate: ReportRate,
) {
  flicker = Flicker {
    pattern,
    flick: Flick { degrees: F64(degrees), duration: F64(duration) },
    first: F64(first),
    sign: direction.sign,
    turn_time: F64(lap_time),
    center: pad_center + Point { x: F64(offset.0), y: F64(offset.1) },
    radius: F64(radius),
  }

  for sensitivity in 1..=9 {
    for per_second in [60, rate] {
      expect_true_marks(flicker, bridge.thresholds(sensitivity), per_second)
    }
  }
}

test "a pointer that reports whole pixels is marked as truly" (
  pattern: Pattern,
  first: Bearing,
  direction: Direction,
  sensitivity: Sensitivity,
) {
  for flick in [Flick { degrees: 35.0, duration: 150.0 }, ordinary, hard] {
    flicker = Flicker { pattern, flick, first: F64(first), sign: direction.sign }
    for rate in [60, 125, 1000] {
      expect_true_marks(flicker, bridge.thresholds(sensitivity), rate, is_rounded: true)
    }
  }
}

// These swells pass the threshold well before they can be told from a tremor.
test "a buzz that's in doubt at the line is marked in its own turn, or isn't heard" {
  swell = each(
    Flick { degrees: 18.0, duration: 300.0 },
    Flick { degrees: 20.0, duration: 400.0 },
    Flick { degrees: 25.0, duration: 550.0 },
  )

  rate = each(60, 125)
  for first in 260..320 {
    flicker = Flicker { pattern: :two, flick: swell, first: F64(first), radius: 55.0 }
    expect_true_marks(flicker, bridge.thresholds(9), rate)
  }
}

test "a turn waits for a buzz that's briefly in doubt" {
  swell = Flick { degrees: 20.0, duration: 300.0 }
  for first in 260..320 {
    flicker = Flicker { pattern: :two, flick: swell, first: F64(first), radius: 55.0 }
    var session = Session(none), earlier = 0
    session.take_hold(flicker.point_at(0.0), 0.0)
    for time in 8..8000 by 8 {
      session.move_to(flicker.point_at(F64(time)), F64(time), bridge.thresholds(9))
      if time < 4000 { earlier = session.crank.turns.buzzes_begun }
    }

    expect session.crank.turns.buzzes_begun == earlier + 4
  }
}

// The center drifts through the middle three of seven turns, by this share of the circle's width in
// each. Returns how many turns that costs.
fn turns_lost_wandering(flicker: Flicker, share: F64, toward: Int) -> Int {
  reports = reports_at(times_until(8.0 * flicker.turn_time, 60), time => {
    turns = (time / flicker.turn_time - 2.0).clamp(0.0, 3.0)
    flicker.point_at(time) + polar(2.0 * flicker.radius * share * turns, F64(toward))
  })

  7 - (frame_after_each(reports, pause: 4.0).play(flicker.pattern).practice?.counted else 0)
}

test "a center may wander by a fifth of the circle's width in a turn, but not by a third" {
  (radius, lap_time) = (each(55.0, handle_radius), each(1200.0, 2000.0, 3000.0))
  ways = List.filled_by(12, i => 30 * i)
  for pattern in Pattern.all {
    flicker = Flicker { pattern, radius, turn_time: lap_time }
    for way in ways { expect turns_lost_wandering(flicker, 0.2, way) == 0 }
  }

  four = Flicker { pattern: :four, radius, turn_time: lap_time }
  expect ways.any(way => turns_lost_wandering(four, 0.33, way) > 0)
}

test "a first counterclockwise turn is scored only if it has over 40 degrees of lead-in" {
  (sign, lead_in, attempted) = each((1, 25, 1), (-1, 25, 0), (-1, 50, 1))
  var session = Session(Pattern.two)
  session.take_hold(on_ring(F64(sign * (-45 - lead_in))), 0.0)
  for degrees in 1..=lead_in + 400 {
    point = on_ring(F64(sign * (degrees - 45 - lead_in)))
    session.move_to(point, F64(degrees * 5), bridge.thresholds(5))
  }

  expect session.practice?.attempted == attempted
}
