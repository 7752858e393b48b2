// Pointers that miss some of their reports, or hold them up. Times are in milliseconds.
import ./bridge { Sensitivity }
import ./feeds { Feed, Report, frame_time, reports_at, steady_frames }
import ./flicks { Flicker, hard, ordinary }
import ./geometry { Point }
import ./helpers { expect_marks_near }
import ./paths { steady_hand }
import ./pattern { Pattern }
import ./turns { Direction }

// The pointer takes hold, and then reports just before each of this many frames, unless `is_missed`
// says otherwise. No more frames follow, so a verdict has to have come by the last.
fn patchy(frames: Int, path: fn(F64) -> Point, is_missed: fn(Int) -> Bool) -> Feed {
  reported = List.filled_by(frames + 1, i => i).filter(frame => frame == 0 or not is_missed(frame))
  Feed {
    reports: reports_at(reported.map(frame => F64(frame) * frame_time), path),
    frames: List.filled_by(frames, i => F64(i + 1) * frame_time + 4.0),
  }
}

test "a steady hand below the threshold never buzzes, however many reports in a row are missed" {
  limits = bridge.thresholds(each(1, 5, 9))
  speed = each(20, limits.start - 2) * each(1, -1)
  for missed in 1..=12 {
    feed = patchy(120, time => steady_hand(speed, time), frame => frame % 23 < missed)
    expect feed.play(Pattern.two, limits: limits).crank.turns.buzzes_begun == 0
  }
}

test "nor does it buzz when its reports are held up, and then come all at once" {
  batch = each(2..=15)
  times = List.filled_by(10 * batch + 1, i => F64(i) * frame_time)

  // Each batch arrives just after the frame that it ends on.
  reports = List.filled_by(times.size, i => Report {
    time: times[i],
    point: steady_hand(70, times[i]),
    delay: times[i.ceil_div(batch) * batch] + 1.0 - times[i],
  })

  session = Feed { reports, frames: times[1..], hides_delays: true }.play(none)
  expect session.crank.turns.buzzes_begun == 0 and session.crank.speed == 70
}

test "reports that are missed between flicks, even across the line, spoil no turn" {
  flicker = Flicker { pattern: :two }

  // A flick starts every 60 frames, and the line is crossed 40 frames after every second one.
  (from, missed) = (each(14, 25, 35, 40), each(2, 6, 16))
  feed = patchy(841, time => flicker.point_at(time), frame => from <= frame % 60 < from + missed)
  practice = feed.play(Pattern.two).practice else panic("there's no pattern")
  expect_marks_near(practice, [8, 188])
  expect practice.run == 6
}

test "two reports that are missed at any point of a flick neither split its buzz nor lose it" {
  flicker = Flicker { pattern: :four, flick: each(ordinary, hard) }
  from = each(0..15)
  feed = patchy(358, time => flicker.point_at(time), frame => from <= frame % 30 < from + 2)
  session = feed.play(Pattern.four)
  expect session.crank.turns.buzzes_begun == 12
  expect session.practice?.attempted == 2 and session.practice?.counted == 2
}

test "a long silence ends a buzz as a stop would, and the buzz that follows has its own mark" {
  (missed, buzzes) = each((2, 1), (8, 2))
  feed = patchy(28, time => steady_hand(100, time), frame => 10 <= frame < 10 + missed)
  session = feed.play(Pattern.two)
  expect session.log.buzzes().size == buzzes
  expect session.crank.turns.current.buzzes.size == buzzes
}

// The pointer reports for some milliseconds, and then misses its reports for some more. At the
// fastest speed here, the hand goes less than half a turn in that time.
type Spell = Int where 0 <= it <= 200
type Patches = List<(Spell, Spell)> where it.size <= 8
type FrameLead = Int where 0 <= it <= 100

test "no mix of missed and late reports makes a steady hand buzz" (
  patches: Patches,
  sensitivity: Sensitivity,
  direction: Direction,
  lead: FrameLead,
) {
  limits = bridge.thresholds(sensitivity)
  speed = direction.sign * (limits.start - 1)
  gap = each(2, 8, 16)
  var times: List<F64> = [0.0], now = 0
  for (reporting, silent) in patches {
    for since in 0..=reporting + silent by gap {
      now += gap
      if since <= reporting { times.push(F64(now)) }
    }
  }

  reports = times.map(time => Report { time, point: steady_hand(speed, time), delay: F64(lead) })
  feed = Feed { ..steady_frames(reports, gap: 16.0, phase: 16.0), hides_delays: true }
  expect feed.play(none, limits: limits).crank.turns.buzzes_begun == 0
}
