import random
import ./feeds { Report, frame_after_each, reports_at, rounded, times_until, without_frames }
import ./flicks { Flick, Flicker }
import ./geometry { polar }
import ./paths { on_ring }
import ./practice { Attempt }

const turn_time = 2000.0

// Plays ten turns as a person might: off center, on a drifting oval, with a tremor, and through a
// mouse that reports at uneven times. Each flick adds `flick` degrees over 110 ms.
fn play_roughly(pattern: Pattern, seed: Int, flick: F64) -> Session {
  var rng = random.new(seed), session = Session(pattern), time = 0.0
  strokes = F64(pattern.strokes)
  stroke_time = turn_time / strokes
  while time < 10.0 * turn_time {
    flicks = (time / stroke_time).floor() + min(time.floor_mod(stroke_time) / 110.0, 1.0)
    on_circle = polar(80.0, (360.0 - strokes * flick) * time / turn_time + flicks * flick)
    center = Point { x: 150.0 + 0.01 * time, y: 300.0 - 0.005 * time }
    tremor = Point { x: rng.float() - 0.5, y: rng.float() - 0.5 } * 3.0
    point = center + Point { x: on_circle.x * 1.15, y: on_circle.y } + tremor
    if time == 0.0 { session.take_hold(point, time) }
    session.move_to(point, time, bridge.thresholds(5))
    session.wait_until(time + 4.0, bridge.thresholds(5))
    time += 6.0 + 12.0 * rng.float()
  }

  session
}

test "every whole turn of a rough but rhythmic hand counts" {
  session = play_roughly(each(Pattern.two, Pattern.three, Pattern.four), each(0..8), 55.0)
  expect session.practice?.attempted == 9
  expect session.practice?.streak == 9
}

test "a rough hand that never flicks never buzzes" {
  session = play_roughly(:two, each(0..8), 0.0)
  expect session.crank.turns.buzzes_begun == 0
  expect session.practice?.attempted == 9 and session.practice?.counted == 0
}

test "scrubbing back and forth buzzes, but never makes a whole turn" {
  var session = Session(Pattern.two)
  session.take_hold(on_ring(0.0), 0.0)
  for frame in 1..600 {
    point = on_ring(150.0 * (F64(frame) / 10.0).sin())
    session.move_to(point, F64(frame * 16), bridge.thresholds(5))
  }

  expect session.crank.turns.buzzes_begun > 10
  expect session.practice?.attempted == 0
}

test "wide, steady circles are found and scored, though the hand fidgeted first" {
  center = pad_center + Point { x: 30.0 }
  spot = center + polar(150.0, 0.0)
  var session = Session(Pattern.two), fidgeted_turns = 0
  session.take_hold(spot, 0.0)
  for frame in -200..=720 {
    time = F64(frame) * 1000.0 / 60.0
    fidget = Point { x: (time / 150.0).sin(), y: (time / 200.0).sin() } * 30.0
    point = if frame < 0 { spot + fidget } else { center + polar(150.0, 0.18 * time) }
    session.move_to(point, time + 4000.0, bridge.thresholds(5))
    if frame == 0 { fidgeted_turns = session.practice?.attempted else 0 }
  }

  // The first of the six laps is the lead-in.
  expect session.practice?.attempted == fidgeted_turns + 5
  expect session.practice?.recent.all(attempt => attempt.turn.buzzes.is_empty()) == true
  expect session.hand is some(hand) and hand.circle.center.distance_to(center) < 1.0
}

test "flicks at each quarter count near the pad's edges, once the circle is found" {
  (x, y, radius) = each((260.0, 337.0, 78.0), (410.0, 225.0, 78.0), (65.0, 65.0, 55.0))
  flicker = Flicker { pattern: :four, center: Point { x, y }, radius }
  press = Report { time: 0.0, point: flicker.point_at(0.0) }
  moves = flicker.reports(7, each(60, 125), overrun: 130)
  session = without_frames([press] + rounded(moves)).play(Pattern.four)
  expect (session.practice?.streak else 0) >= 6
}

test "a turn that's let go at the first report past the line counts, and is part of the run" {
  var session = Flicker { pattern: :four }.play(6)
  session.let_go()
  expect session.practice?.counted == 6 and session.practice?.longest_streak == 6
}

test "a verdict comes within 0.15 seconds and stays, whether the hand stops, goes on or turns back" {
  var session = Flicker { pattern: :two }.play(1)
  hand = copy session.hand else panic("the hand let go")
  shown = session.earlier_turns()[0]
  degrees_per_frame = each(0.0, 3.0, 12.0, -3.0, -15.0)

  // The line was crossed at most one frame ago, and nine frames are 0.15 seconds.
  for frame in 1..=20 {
    time = hand.time() + F64(frame) * 1000.0 / 60.0
    point = on_ring(F64(hand.bearing()) + degrees_per_frame * F64(frame))
    if degrees_per_frame != 0.0 { session.move_to(point, time, bridge.thresholds(5)) }
    session.wait_until(time, bridge.thresholds(5))
    if frame >= 8 {
      expect session.practice?.recent == [Attempt { number: 1, turn: shown, verdict: :counted }]
    }
  }
}

test "a turn waits for a buzz that's briefly in doubt" {
  swell = Flick { degrees: 20.0, duration: 300.0 }
  for first in 260..320 {
    flicker = Flicker { pattern: :two, flick: swell, first: F64(first), radius: 55.0 }
    var session = Session(none), earlier = 0
    session.take_hold(flicker.point_at(0.0), 0.0)
    for time in 8..8000 by 8 {
      session.move_to(flicker.point_at(F64(time)), F64(time), bridge.thresholds(9))
      if time < 4000 { earlier = session.crank.turns.buzzes_begun }
    }

    expect session.crank.turns.buzzes_begun == earlier + 4
  }
}

// The center drifts through the middle three of seven turns, by this share of the circle's width in
// each. Returns how many turns that costs.
fn turns_lost_wandering(flicker: Flicker, share: F64, toward: Int) -> Int {
  reports = reports_at(times_until(8.0 * flicker.turn_time, 60), time => {
    turns = (time / flicker.turn_time - 2.0).clamp(0.0, 3.0)
    flicker.point_at(time) + polar(2.0 * flicker.radius * share * turns, F64(toward))
  })

  7 - (frame_after_each(reports, pause: 4.0).play(flicker.pattern).practice?.counted else 0)
}

test "a center may wander by a fifth of the circle's width in a turn, but not by a third" {
  (radius, lap_time) = (each(55.0, handle_radius), each(1200.0, 2000.0, 3000.0))
  ways = List.filled_by(12, i => 30 * i)
  for pattern in Pattern.all {
    flicker = Flicker { pattern, radius, turn_time: lap_time }
    for way in ways { expect turns_lost_wandering(flicker, 0.2, way) == 0 }
  }

  four = Flicker { pattern: :four, radius, turn_time: lap_time }
  expect ways.any(way => turns_lost_wandering(four, 0.33, way) > 0)
}

test "a first counterclockwise turn is scored only if it has over 40 degrees of lead-in" {
  (sign, lead_in, attempted) = each((1, 25, 1), (-1, 25, 0), (-1, 50, 1))
  var session = Session(Pattern.two)
  session.take_hold(on_ring(F64(sign * (-45 - lead_in))), 0.0)
  for degrees in 1..=lead_in + 400 {
    point = on_ring(F64(sign * (degrees - 45 - lead_in)))
    session.move_to(point, F64(degrees * 5), bridge.thresholds(5))
  }

  expect session.practice?.attempted == attempted
}
