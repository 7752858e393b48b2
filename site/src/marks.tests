// Where a flick's buzz is marked, and whether its turn then counts.
import ./bridge { Sensitivity, Thresholds }
import ./feeds { rounded, without_frames }
import ./flicks { Flick, Flicker, hard, ordinary }
import ./geometry { Point }
import ./helpers { expect_marks_near }
import ./pattern { Pattern }
import ./practice { Practice }
import ./session { Session, pad_center }
import ./turns { Bearing, Direction }

// Plays on until the sixth turn's verdict is due.
fn six_verdicts(flicker: Flicker) -> Practice {
  flicker.play(6, overrun: 130).practice else panic("there's no pattern")
}

test "flicks at each quarter count, in either direction" {
  practice = six_verdicts(Flicker { pattern: :four, sign: each(1, -1) })
  expect_marks_near(practice, [8, 98, 188, 278])
  expect practice.counted == 6
}

test "flicks in the gaps between the sectors are all strays" {
  practice = six_verdicts(Flicker { pattern: :four, first: 35.0 })
  expect practice.counted == 0
  expect_marks_near(practice, [43, 133, 223, 313])
  for attempt in practice.recent {
    expect not attempt.turn.buzzes.any(buzz => Pattern.four.has_sector_at(buzz.from))
  }
}

test "flicks a little past the middles of their sectors count" {
  practice = six_verdicts(Flicker { pattern: :two, first: 15.0 })
  expect_marks_near(practice, [23, 203])
  expect practice.counted == 6
}

test "flicks that start short of their sectors don't count, though they're heard inside them" {
  practice = six_verdicts(Flicker { pattern: :two, first: 120.0 })
  expect practice.counted == 0
  expect_marks_near(practice, [128, 308])
}

test "hard flicks at each third count" {
  practice = six_verdicts(Flicker { pattern: :three, flick: hard })
  expect_marks_near(practice, [4, 124, 244])
  expect practice.counted == 6
}

test "a flick that carries the hand over the line counts in the turn where it started" {
  practice = six_verdicts(Flicker { pattern: :four, flick: hard, first: 10.0 })
  expect_marks_near(practice, [14, 104, 194, 284])
  expect practice.counted == 6
}

// Compares each turn that's judged with what the hand really did, once the dial has had two laps to
// find the circle. A turn has to have the next buzzes that were heard, each marked between its own
// lines, and within 10 degrees of where the hand went above the threshold.
fn expect_true_marks(flicker: Flicker, limits: Thresholds, rate: Int, is_rounded: Bool = false) {
  exact = flicker.reports(5, rate)
  feed = without_frames(if is_rounded { rounded(exact) } else { exact })
  var session = Session(flicker.pattern), is_buzzing = false, attempted = 0
  var onsets = List<F64?>(), marked = List<Int>(), turns = 0
  feed.watch(edit session, limits, (time, latest) => {
    was_buzzing = replace(edit is_buzzing, latest.crank.is_buzzing)
    if is_buzzing and not was_buzzing { onsets.push(flicker.passed_speed_at(limits.start, time)) }

    attempted_before = replace(edit attempted, latest.practice?.attempted else 0)
    laps = ((flicker.angle_at(time) + 46.0) / 360.0).floor()
    if laps < 3.0 or attempted == attempted_before { return }
    turns += 1
    attempt = latest.practice?.recent.last() else panic("no turn was kept")
    for buzz in attempt.turn.buzzes {
      onset = onsets[buzz.number] else panic("it buzzed below the threshold")
      error = 360.0 * (laps - 1.0) + F64(buzz.from - 45) - onset
      expect error.abs() <= 10.0
      expect buzz.from >= 0
      marked.push(buzz.number)
    }
  })

  expect turns >= 2
  expect marked == List.filled_by(marked.size, i => marked[0] + i)
}

type FlickDegrees = Int where 15 <= it <= 85
type FlickDuration = Int where 40 <= it <= 300
type TurnTime = Int where 1600 <= it <= 3000
type Radius = Int where 40 <= it <= 200
type ReportRate = Int where 60 <= it <= 1000

test "any flick on any steady circle is marked where it passed the threshold" (
  pattern: Pattern,
  degrees: FlickDegrees,
  duration: FlickDuration,
  first: Bearing,
  direction: Direction,
  lap_time: TurnTime,
  offset: (i8, i8),
  radius: Radius,
  rate: ReportRate,
) {
  flicker = Flicker {
    pattern,
    flick: Flick { degrees: F64(degrees), duration: F64(duration) },
    first: F64(first),
    sign: direction.sign,
    turn_time: F64(lap_time),
    center: pad_center + Point { x: F64(offset.0), y: F64(offset.1) },
    radius: F64(radius),
  }

  for sensitivity in 1..=9 {
    for per_second in [60, rate] {
      expect_true_marks(flicker, bridge.thresholds(sensitivity), per_second)
    }
  }
}

test "a pointer that reports whole pixels is marked as truly" (
  pattern: Pattern,
  first: Bearing,
  direction: Direction,
  sensitivity: Sensitivity,
) {
  for flick in [Flick { degrees: 35.0, duration: 150.0 }, ordinary, hard] {
    flicker = Flicker { pattern, flick, first: F64(first), sign: direction.sign }
    for rate in [60, 125, 1000] {
      expect_true_marks(flicker, bridge.thresholds(sensitivity), rate, is_rounded: true)
    }
  }
}

// These swells pass the threshold well before they can be told from a tremor.
test "a buzz that's in doubt at the line is marked in its own turn, or isn't heard" {
  swell = each(
    Flick { degrees: 18.0, duration: 300.0 },
    Flick { degrees: 20.0, duration: 400.0 },
    Flick { degrees: 25.0, duration: 550.0 },
  )

  rate = each(60, 125)
  for first in 260..320 {
    flicker = Flicker { pattern: :two, flick: swell, first: F64(first), radius: 55.0 }
    expect_true_marks(flicker, bridge.thresholds(9), rate)
  }
}
