// Hands whose circles are off center, uneven or on the move. Times are in milliseconds.
import random
import ./feeds {
  Report, frame_after_each, frame_time, reports_at, rounded, times_until, without_frames,
}
import ./flicks { Flicker }
import ./geometry { Point, polar }
import ./pattern { Pattern }
import ./session { Session, handle_radius, pad_center }

const turn_time = 2000.0

// Plays ten turns as a person might: off center, on a drifting oval, with a tremor, and through a
// mouse that reports at uneven times. Each flick adds `flick` degrees evenly over 110 ms.
fn play_roughly(pattern: Pattern, seed: Int, flick: F64) -> Session {
  var rng = random.new(seed), reports = List<Report>(), time = 0.0
  strokes = F64(pattern.strokes)
  stroke_time = turn_time / strokes
  while time < 10.0 * turn_time {
    flicks = (time / stroke_time).floor() + min(time.floor_mod(stroke_time) / 110.0, 1.0)
    on_circle = polar(80.0, (360.0 - strokes * flick) * time / turn_time + flicks * flick)
    center = Point { x: 150.0 + 0.01 * time, y: 300.0 - 0.005 * time }
    tremor = Point { x: rng.float() - 0.5, y: rng.float() - 0.5 } * 3.0
    point = center + Point { x: on_circle.x * 1.15, y: on_circle.y } + tremor
    reports.push(Report { time, point })
    time += 6.0 + 12.0 * rng.float()
  }

  frame_after_each(reports, pause: 4.0).play(pattern)
}

test "every whole turn of a rough but rhythmic hand counts" {
  session = play_roughly(each(Pattern.two, Pattern.three, Pattern.four), each(0..8), 55.0)
  expect session.practice?.attempted == 9
  expect session.practice?.run == 9
}

test "a rough hand that never flicks never buzzes" {
  session = play_roughly(:two, each(0..8), 0.0)
  expect session.crank.turns.buzzes_begun == 0
  expect session.practice?.attempted == 9 and session.practice?.counted == 0
}

test "wide, steady circles are found and scored, though the hand fidgeted first" {
  center = pad_center + Point { x: 30.0 }
  spot = center + polar(150.0, 0.0)

  // The hand takes hold at time -4000, and sets off at time 0.
  fidgeting = reports_at(List.filled_by(201, i => F64(i - 200) * frame_time), time => {
    spot + Point { x: (time / 150.0).sin(), y: (time / 200.0).sin() } * 30.0
  })

  var session =
    without_frames([Report { time: -4000.0, point: spot }] + fidgeting).play(Pattern.two)
  fidgeted_turns = session.practice?.attempted else 0
  circling = reports_at(times_until(12_000.0, 60)[1..], time => center + polar(150.0, 0.18 * time))
  without_frames(circling).play_in(edit session)

  // The first of the six laps is the lead-in.
  expect session.practice?.attempted == fidgeted_turns + 5
  expect session.practice?.recent.all(attempt => attempt.turn.buzzes.is_empty()) == true
  expect session.hand is some(hand) and hand.circle.center.distance_to(center) < 1.0
}

test "flicks at each quarter count near the pad's edges, once the circle is found" {
  (x, y, radius) = each((260.0, 337.0, 78.0), (410.0, 225.0, 78.0), (65.0, 65.0, 55.0))
  flicker = Flicker { pattern: :four, center: Point { x, y }, radius }
  press = Report { time: 0.0, point: flicker.point_at(0.0) }
  moves = flicker.reports(7, each(60, 125), overrun: 130)
  session = without_frames([press] + rounded(moves)).play(Pattern.four)
  expect (session.practice?.run else 0) >= 6
}

// The center drifts through the middle three of seven turns, by this share of the circle's width in
// each. Returns how many turns that costs.
fn turns_lost_wandering(flicker: Flicker, share: F64, toward: Int) -> Int {
  reports = reports_at(times_until(8.0 * flicker.turn_time, 60), time => {
    turns = (time / flicker.turn_time - 2.0).clamp(0.0, 3.0)
    flicker.point_at(time) + polar(2.0 * flicker.radius * share * turns, F64(toward))
  })

  7 - (frame_after_each(reports, pause: 4.0).play(flicker.pattern).practice?.counted else 0)
}

test "a center may wander by a fifth of the circle's width in a turn, but not by a third" {
  (radius, lap_time) = (each(55.0, handle_radius), each(1200.0, 2000.0, 3000.0))
  ways = List.filled_by(12, i => 30 * i)
  for pattern in Pattern.all {
    flicker = Flicker { pattern, radius, turn_time: lap_time }
    for way in ways { expect turns_lost_wandering(flicker, 0.2, way) == 0 }
  }

  four = Flicker { pattern: :four, radius, turn_time: lap_time }
  expect ways.any(way => turns_lost_wandering(four, 0.33, way) > 0)
}
