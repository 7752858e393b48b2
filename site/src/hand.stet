// Follows a hand that circles freely, to estimate the circle that it's on and how fast it's going.
// Distances are in the pad's units, and times are in milliseconds.
import math { tau }
import ./bridge { Motion, Speed }
import ./geometry { Circle, Point, fit_circle }
import ./turns { Bearing, Onset }

// The trail is spaced by distance, so that slow stretches and tremors don't outweigh the rest.
const trail_spacing = 10.0
const smallest_radius = 25.0
const largest_radius = 400.0

// A small first guess at the radius would make the first gentle move look like a jerk.
const smallest_first_radius = 90.0

// Speed is averaged over this long, which smooths out pixels and still catches a flick.
pub const speed_window = 60.0

// A pointer that stops sends no event, so it's taken to have stopped after this long without one.
const patience = 50.0

// A hand that starts from rest goes only a little way before its first report. If that move works
// out faster than this, in degrees a millisecond, the hand never stopped, and its reports were
// lost. It's 33 turns a minute, which is too slow to begin a buzz at any sensitivity.
const fastest_start = 0.2

// A tremor of 3 either way, reported in whole units, can add this much to a move or take it away.
// It's allowed for as on a circle of `smallest_steady_radius` at least, so a tiny one isn't numb.
const tremor_span = 7.5
const smallest_steady_radius = 55.0

// A tremor across the rim makes the way along it count for more or less, by up to this much time.
const tremor_time = 3.0

// The hand's own pace is read from waypoints that go back this long. A fast mouse gives more than
// it needs, so one is dropped if its two neighbors are less than `waypoint_gap` apart.
const pace_window = 500.0
const waypoint_gap = 12.0

// Where the hand was at some time, and how many degrees it had gone clockwise in all.
data Reading { time: F64, bearing: F64, travel: F64 }

pub type Hand {
  pub readonly point: Point,
  pub readonly circle: Circle,
  pub readonly trail: List<Point>,
  readings: List<Reading>,
  waypoints: List<Reading>,
  // Any readings after this one are only a guess that the hand has stopped.
  last_report: Reading,
}
  claim not @readings.is_empty()

// A hand that takes hold at `point`. Until it has drawn some curve, it's taken to circle `center`.
pub fn Hand.new(point: Point, time: F64, center: Point) -> Hand {
  radius = max(point.distance_to(center), smallest_first_radius)
  first = Reading { time, bearing: point.bearing_from(center), travel: 0.0 }
  Hand {
    point,
    circle: Circle { center, radius },
    trail: [point],
    readings: [first],
    waypoints: [first],
    last_report: first,
  }
}

pub fn Hand.bearing(self) -> Bearing { nearest_bearing(@latest().bearing) }

pub fn Hand.speed(self) -> Speed {
  turns_a_minute(@recent_travel().abs(), speed_window).round().to_int_clamped(low: 0)
}

// A tremor goes nowhere, so the longer a move, the less of its speed can be tremor. This tries the
// move from each waypoint that's no earlier than `since`, and keeps the tightest bounds.
pub fn Hand.motion(self, since: F64) -> Motion {
  claim result.speed == @speed()

  latest = @latest()
  doubt = (tremor_span / max(@circle.radius, smallest_steady_radius)).to_degrees()
  var reached = 0.0, dropped_to = F64.infinity()
  for waypoint in @waypoints {
    (degrees, time) = ((latest.travel - waypoint.travel).abs(), latest.time - waypoint.time)
    if waypoint.time < since or time <= tremor_time { continue }
    reached = max(reached, turns_a_minute(degrees - doubt, time + tremor_time))
    dropped_to = min(dropped_to, turns_a_minute(degrees + doubt, time - tremor_time))
  }

  Motion {
    speed: @speed(),
    reached: reached.floor().to_int_clamped(low: 0),
    dropped_to: dropped_to.ceil().to_int_clamped(low: 0),
  }
}

// Where and when the hand went above `threshold`, given that its speed just has. That speed is an
// average, so the hand is well past the place by now.
//
// Picture a pacer who circles at the threshold. The hand loses ground to it while it's slower, and
// gains once it's faster, so the place is where it was furthest behind. Jitter hardly moves that,
// though it would swamp the speed between two reports of a fast mouse.
pub fn Hand.onset(self, threshold: Speed) -> Onset {
  pace = F64(threshold) * 360.0 / 60_000.0
  sign = if @recent_travel() < 0.0 { -1.0 } else { 1.0 }
  lags = @readings.map(reading => pace * reading.time - sign * reading.travel)
  var worst = 0
  for i, lag in lags {
    if lag > lags[worst] { worst = i }
  }

  at = @readings[worst]
  if worst == 0 or worst == lags.size - 1 { return nearest_onset(at.bearing, at.time) }
  (before, after) = (@readings[worst - 1], @readings[worst + 1])
  (time_before, time_after) = (at.time - before.time, after.time - at.time)
  gap = min(time_before, time_after)
  if gap == 0.0 { return nearest_onset(at.bearing, at.time) }

  // The nearest report can be over 10 degrees out. So the speed is taken to rise evenly, from half
  // a gap before it to half a gap after, and to reach the pace `shift` after it.
  losing = (lags[worst] - lags[worst - 1]) / time_before
  gaining = (lags[worst] - lags[worst + 1]) / time_after
  shift = (losing / (losing + gaining) - 0.5) * gap
  (toward, share) = if shift < 0.0 {
    (before, -shift / time_before)
  } else {
    (after, shift * pace / (time_after * (pace + gaining)))
  }

  nearest_onset(at.bearing + shorter_way(toward.bearing - at.bearing) * share, at.time + shift)
}

pub fn Hand.time(self) -> F64 { @latest().time }

pub fn Hand.move_to(edit self, point: Point, time: F64) {
  claim not (@time() < time)

  degrees = @degrees_to(point)
  seemed_stopped = @time() > @last_report.time
  if seemed_stopped and degrees.abs() > fastest_start * (time - @time()) { @take_back_stop() }
  @point = point
  stride = point.distance_to(@trail[@trail.size - 1])
  if stride >= trail_spacing {
    @extend_trail(point)
    @refit(stride)
  }

  @record(time, degrees)
  @last_report = @latest()
}

// Lets time pass without a move. That's time on the clock of the reports' stamps.
pub fn Hand.wait_until(edit self, time: F64) {
  claim not (@time() < time - 50.0)

  if time - patience > @latest().time { @record(time - patience, 0.0) }
}

// The next move is then spread over the whole silence. Crowded into its end, it would be a jerk.
fn Hand.take_back_stop(edit self) {
  reported = @last_report.time
  @readings.retain(reading => reading.time <= reported)
  if @readings.is_empty() { @readings.push(@last_report) }
}

// This measures along the rim and divides by the circle's radius. The plain angle would race
// whenever the hand strayed near the center, and the bridge would buzz with no jerk.
fn Hand.degrees_to(self, point: Point) -> F64 {
  center = @circle.center
  angle = shorter_way(point.bearing_from(center) - @point.bearing_from(center))
  reach = (point.distance_to(center) * @point.distance_to(center)).sqrt()
  angle * reach / @circle.radius
}

// The trail keeps about one lap, so the estimate forgets where the hand used to be. But a lap of a
// small estimate can be too little of a wide circle to show its center, and then the trail grows.
fn Hand.extend_trail(edit self, point: Point) {
  @trail.push(point)
  lap_start = @start_of_lap(@circle.radius)
  shows_center = fit_circle(@trail[lap_start..]) is not none
  @trail.remove_range(0, if shows_center { lap_start } else { @start_of_lap(largest_radius) })
}

// Where the trail's latest lap begins, on a circle of this radius.
fn Hand.start_of_lap(self, radius: F64) -> Int {
  var length = 0.0, oldest = @trail.size - 1
  while oldest > 0 and length < tau * radius {
    length += @trail[oldest].distance_to(@trail[oldest - 1])
    oldest -= 1
  }

  oldest
}

// The estimate eases toward each new fit, and covers most of the way in a sixth of a turn.
fn Hand.refit(edit self, stride: F64) {
  fit = fit_circle(@trail) else return
  if not (smallest_radius <= fit.radius <= largest_radius) { return }
  share = min(stride / fit.radius, 1.0)
  @circle.center += (fit.center - @circle.center) * share
  @circle.radius += (fit.radius - @circle.radius) * share
}

fn Hand.latest(self) -> Reading { @readings[@readings.size - 1] }

// An event can be stamped earlier than a frame that has already run, so time is kept from going
// back.
fn Hand.record(edit self, time: F64, degrees: F64) {
  reading = Reading {
    time: max(time, @latest().time),
    bearing: @point.bearing_from(@circle.center),
    travel: @latest().travel + degrees,
  }

  @readings.push(reading)
  while @readings.size > 2 and @readings[1].time <= reading.time - speed_window {
    _ = @readings.remove(0)
  }

  @waypoints.retain(waypoint => waypoint.time >= reading.time - pace_window)
  if @waypoints is [.., before, _] and reading.time - before.time < waypoint_gap {
    _ = @waypoints.pop()
  }

  @waypoints.push(reading)
}

fn Hand.recent_travel(self) -> F64 { @latest().travel - @travel_at(@time() - speed_window) }

fn Hand.travel_at(self, time: F64) -> F64 {
  index = @readings.find_last_where(reading => reading.time <= time) else return @readings[0].travel
  (before, after) = (@readings[index], @readings[index + 1])
  share = (time - before.time) / (after.time - before.time)
  before.travel + (after.travel - before.travel) * share
}

fn turns_a_minute(degrees: F64, time: F64) -> F64 { degrees / 360.0 * 60_000.0 / time }

// The same angle, from -180 to 180.
fn shorter_way(degrees: F64) -> F64 { (degrees + 180.0).floor_mod(360.0) - 180.0 }

fn nearest_bearing(degrees: F64) -> Bearing {
  shorter_way(degrees).round().to_int_clamped(-180, 180).floor_mod(360)
}

fn nearest_onset(degrees: F64, time: F64) -> Onset {
  whole_time = time.round().to_int() else panic("a report has no usable time")
  Onset { bearing: nearest_bearing(degrees), time: whole_time }
}
