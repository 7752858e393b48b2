// A demonstration. Its made-up hand goes through the same tracking and judging as a real one, but
// in a session of its own. Times are in milliseconds.
import math { tau }
import ./beat { Beat }
import ./bridge { Thresholds }
import ./geometry { Point, polar }
import ./pattern { Pattern }
import ./session { Session, handle_radius, pad_center }
import ./tunes { Fingering, Step }

const usual_turn_time = 1800.0
const flick_time = 120.0
const flick_degrees = 60.0

// A flick takes a moment to get up to speed, so it starts this many degrees before its target.
const anticipation = 6.0

// To a beat, it also starts this long before its click.
const time_to_speed = 27.0

// The first flick is at time 0. The hand starts before that, on the far side of the line.
const start_time = -300.0

// The hand moves in steps of this length at any frame rate, so a slow screen can't spoil a flick.
const tick = 8.0

// A hand that joins a beat has been moving for this long already, so the wheel doesn't falter.
const running_start = 8.0 * tick

// A key comes up this long before it's played again.
const breath = 60.0

// A demonstration goes at its own pace, stands still until a beat can start, or keeps to a beat.
pub type Pacing = own | waiting | beat

pub type Demo {
  pub readonly session: Session,
  pub readonly pacing: Pacing,
  // How far its hand has got, counting from the first flick.
  pub readonly time: F64,
  pub readonly turn_time: F64 = usual_turn_time,
  strokes: Int,
  // The session's time at that first flick. With a beat, it's a strong click on the page's clock.
  origin: F64 = -start_time,
  // The hand leads in for a lap at most, since any more would be a whole turn with no buzz. If it
  // has longer to wait, it goes at this share of its speed. Stopping would silence the melody.
  lead_in_pace: F64 = 1.0,
  // At its own pace, this is what was left of the latest frame, too little for a whole tick.
  leftover: F64 = 0.0,
}

pub fn Demo.new(pattern: Pattern?) -> Demo {
  strokes = (pattern else Pattern.two).strokes
  var demo = Demo { session: Session(pattern), pacing: :own, time: start_time, strokes }
  demo.take_hold()
  demo
}

pub fn Demo.waiting(pattern: Pattern?) -> Demo { Demo { ..Demo(pattern), pacing: :waiting } }

// The beat goes on undisturbed, so time 0 is the first strong click that leaves room to lead in,
// and has no change of tempo waiting after it.
pub fn Demo.joining(pattern: Pattern?, beat: Beat, now: F64, limits: Thresholds) -> Demo {
  soonest = (beat.turns_by(now) - start_time / usual_turn_time).ceil().to_int_clamped(low: 0)
  first_click = max(soonest, beat.latest_change()) * beat.strokes
  (start, tempo) = (beat.time_of(first_click), beat.tempo_at(first_click))
  (origin, turn_time) = (F64(start), 60_000.0 / F64(tempo))
  wait = origin - now + running_start
  var demo = Demo {
    session: Session(pattern, tempo: tempo),
    pacing: :beat,
    time: -wait,
    turn_time,
    strokes: (pattern else Pattern.two).strokes,
    origin,
    lead_in_pace: min(turn_time / wait, 1.0),
  }

  demo.session.set_beat_start(start)
  demo.take_hold()
  demo.catch_up(now, limits)
  demo
}

// These convert between the demonstration's time and its session's.
fn Demo.stamp(self) -> F64 { @origin + @time }
fn Demo.time_at(self, stamp: F64) -> F64 { stamp - @origin }

fn Demo.take_hold(edit self) { @session.take_hold(@hand(), @stamp()) }

// At its own pace, it goes on by as long as it's told.
pub fn Demo.advance(edit self, elapsed: F64, limits: Thresholds) {
  @leftover = @play_for(@leftover + elapsed, limits)
}

// A beat doesn't wait for a slow frame, so one that has joined a beat makes up all the time.
pub fn Demo.catch_up(edit self, now: F64, limits: Thresholds) {
  _ = @play_for(@time_at(now) - @time, limits)
}

// Moves the hand by as many ticks as fit in `span`, and returns the time that's left over.
fn Demo.play_for(edit self, span: F64, limits: Thresholds) -> F64 {
  var left = span
  while left >= tick {
    left -= tick
    @time += tick
    @session.move_to(@hand(), @stamp(), limits)
  }

  left
}

fn Demo.hand(self) -> Point {
  time = @time + (if @pacing == :beat { time_to_speed } else { 0.0 })
  hand_at(if time < 0.0 { time * @lead_in_pace } else { time }, @strokes, turn_time: @turn_time)
}

// The hand drifts steadily round, with a smooth surge added at the start of each stroke. It leads
// in at its average speed, with no surge.
fn hand_at(time: F64, strokes: Int, turn_time: F64 = usual_turn_time) -> Point {
  if time < 0.0 {
    return pad_center + polar(handle_radius, 360.0 * time / turn_time - anticipation)
  }

  stroke_time = turn_time / F64(strokes)
  stroke = (time / stroke_time).floor()
  progress = min((time - stroke * stroke_time) / flick_time, 1.0)
  flicks = stroke + progress - (tau * progress).sin() / tau
  drift = (360.0 - F64(strokes) * flick_degrees) * time / turn_time
  pad_center + polar(handle_radius, drift + flicks * flick_degrees - anticipation)
}

// The demonstration's left hand.
pub fn fingering_at(
  time: F64,
  steps: [Step],
  beats_per_turn: Int,
  turn_time: F64 = usual_turn_time,
) -> Fingering {
  if time < 0.0 { return Fingering {} }
  beat = turn_time / F64(beats_per_turn)
  now = time.floor_mod(beat * F64(steps.sum(step => step.beats)))
  var end = 0.0
  for place, step in steps {
    end += beat * F64(step.beats)
    if now >= end { continue }
    is_repeated = steps[(place + 1) % steps.size].note == step.note
    if is_repeated and end - now < breath { return Fingering { place } }
    return Fingering { place, held: [step.note] }
  }

  Fingering {}
}
