// Which turns get a verdict, and when. The other tests of a whole session are in marks.tests,
// buzz_times.tests, tremor.tests, wandering.tests, lost_reports.tests, late_reports.tests and
// in_time.tests.
import ./bridge { Sensitivity }
import ./feeds {
  Feed, frame_after_each, frame_time, reports_at, steady_frames, times_until, usual_limits,
  without_frames,
}
import ./flicks { Flick, Flicker, hard, ordinary }
import ./paths { on_ring, small_radius, steady_hand }
import ./practice { Attempt }
import ./turns { Bearing }

test "scrubbing back and forth buzzes, but never makes a whole turn" {
  times = List.filled_by(600, i => F64(16 * i))
  reports = reports_at(times, time => on_ring(150.0 * (time / 160.0).sin()))
  session = without_frames(reports).play(Pattern.two)
  expect session.crank.turns.buzzes_begun > 10
  expect session.practice?.attempted == 0
}

test "a first counterclockwise turn is scored only if it has over 40 degrees of lead-in" {
  (sign, lead_in, attempted) = each((1, 25, 1), (-1, 25, 0), (-1, 50, 1))

  // The hand goes one degree every 5 ms.
  reports = reports_at(times_until(F64(lead_in + 400) * 5.0, 200), time => {
    on_ring(F64(sign) * (time / 5.0 - F64(45 + lead_in)))
  })

  expect without_frames(reports).play(Pattern.two).practice?.attempted == attempted
}

test "a turn that's let go at the first report past the line counts, and is part of the run" {
  var session = Flicker { pattern: :four }.play(6)
  session.let_go()
  expect session.practice?.counted == 6 and session.practice?.longest_run == 6
}

test "a verdict comes within 0.15 seconds and stays, whether the hand stops, goes on or turns back" {
  var session = Flicker { pattern: :two }.play(1)
  hand = copy session.hand else panic("the hand let go")
  shown = session.earlier_turns()[0]
  degrees_per_frame = each(0.0, 3.0, 12.0, -3.0, -15.0)
  frames = List.filled_by(20, i => hand.time() + F64(i + 1) * frame_time)
  moves = reports_at(frames, time => {
    on_ring(F64(hand.bearing()) + degrees_per_frame * (time - hand.time()) / frame_time)
  })

  feed = Feed { reports: if degrees_per_frame == 0.0 { [] } else { moves }, frames }

  // The line was crossed at most one frame ago, and nine frames are 0.15 seconds.
  feed.watch(edit session, usual_limits, (now, latest) => {
    if now >= frames[7] {
      expect latest.practice?.recent == [Attempt { number: 1, turn: shown, verdict: :counted }]
    }
  })
}

test "a turn waits for a buzz that's briefly in doubt" {
  swell = Flick { degrees: 20.0, duration: 300.0 }
  for first in 260..320 {
    flicker = Flicker { pattern: :two, flick: swell, first: F64(first), radius: small_radius }
    reports = reports_at(times_until(7992.0, 125), time => flicker.point_at(time))
    var session = Session(none), earlier = 0
    without_frames(reports).watch(edit session, bridge.thresholds(9), (now, latest) => {
      if now < 4000.0 { earlier = latest.crank.turns.buzzes_begun }
    })

    expect session.crank.turns.buzzes_begun == earlier + 4
  }
}

test "a change of sensitivity reaches a hand that's circling, and doesn't let go of the crank" {
  reports = reports_at(times_until(8000.0, 60), time => steady_hand(70, time))
  var session = frame_after_each(reports[..1]).play(Pattern.four)
  for spell, (sensitivity, is_buzzing) in [(5, false), (7, true), (5, true), (1, false)] {
    two_seconds = frame_after_each(reports[1 + 120 * spell..1 + 120 * (spell + 1)])
    two_seconds.play_in(edit session, limits: bridge.thresholds(sensitivity))
    expect session.crank.is_buzzing == is_buzzing
  }

  expect session.hand is not none
  expect session.practice?.counted == 0 and session.practice?.attempted == 8
}

// A hover takes hold and moves with one report, and a press only takes hold.
test "for a hand that keeps reporting, neither the frames nor how it took hold alters a turn" (
  pattern: Pattern,
  first: Bearing,
  sensitivity: Sensitivity,
) {
  flicker = Flicker { pattern, flick: each(ordinary, hard), first: F64(first) }
  reports = flicker.reports(2, each(60, 125), overrun: 130)
  limits = bridge.thresholds(sensitivity)
  plain = without_frames(reports).play(pattern, limits: limits)
  expect plain.practice?.attempted != 0
  for feed in [
    without_frames(reports[..1] + reports),
    frame_after_each(reports),
    frame_after_each(reports, pause: 4.0),
    steady_frames(reports),
  ] {
    expect feed.play(pattern, limits: limits).practice?.recent == plain.practice?.recent
  }
}
