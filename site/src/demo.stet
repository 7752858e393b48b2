// A demonstration. Its made-up hand goes through the same tracking and judging as a real one, but
// in a session of its own. Times are in milliseconds.
import math { tau }
import ./bridge { Thresholds }
import ./geometry { Point, polar }
import ./keybox { Note }
import ./pattern { Pattern }
import ./session { Session, handle_radius, pad_center }
import ./tunes { Step }

const turn_time = 1800.0
const flick_time = 120.0
const flick_degrees = 60.0

// A flick takes a moment to get up to speed, so it starts this many degrees before its target.
const anticipation = 6.0

// The first flick is at time 0. The hand starts before that, on the far side of the line.
const start_time = -300.0

// The hand moves in steps of this length at any frame rate, so a slow screen can't spoil a flick.
const tick = 8.0

// A key comes up this long before it's played again.
const breath = 60.0

pub type Demo {
  pub readonly session: Session,
  pub readonly time: F64,
  strokes: Int,
  owed: F64 = 0.0,
}

pub fn Demo.new(pattern: Pattern?) -> Demo {
  strokes = (pattern else Pattern.two).strokes
  var session = Session(pattern)
  session.take_hold(hand_at(start_time, strokes), 0.0)
  Demo { session, time: start_time, strokes }
}

pub fn Demo.advance(edit self, elapsed: F64, limits: Thresholds) {
  @owed += elapsed
  while @owed >= tick {
    @owed -= tick
    @time += tick
    @session.move_to(hand_at(@time, @strokes), @time - start_time, limits)
  }
}

// The hand drifts steadily round, with a smooth surge added at the start of each stroke. It leads
// in at its average speed, with no surge.
fn hand_at(time: F64, strokes: Int) -> Point {
  if time < 0.0 {
    return pad_center + polar(handle_radius, 360.0 * time / turn_time - anticipation)
  }

  stroke_time = turn_time / F64(strokes)
  progress = min(time.floor_mod(stroke_time) / flick_time, 1.0)
  flicks = (time / stroke_time).floor() + progress - (tau * progress).sin() / tau
  drift = (360.0 - F64(strokes) * flick_degrees) * time / turn_time
  pad_center + polar(handle_radius, drift + flicks * flick_degrees - anticipation)
}

// How far a left hand has come through a tune, and which keys it's holding.
pub data Fingering { place: Int = 0, held: List<Note> = [] }

pub fn fingering_at(time: F64, steps: [Step], beats_per_turn: Int) -> Fingering {
  if time < 0.0 { return Fingering {} }
  beat = turn_time / F64(beats_per_turn)
  now = time.floor_mod(beat * F64(steps.sum(step => step.beats)))
  var end = 0.0
  for place, step in steps {
    end += beat * F64(step.beats)
    if now >= end { continue }
    is_repeated = steps[(place + 1) % steps.size].note == step.note
    if is_repeated and end - now < breath { return Fingering { place } }
    return Fingering { place, held: [step.note] }
  }

  Fingering {}
}
