// Follows a hand that circles freely, to estimate the circle that it's on and how fast it's going.
// Distances are in the pad's units, and times are in milliseconds.
import math { tau }
import ./bridge { Speed }
import ./geometry { Circle, Point, fit_circle }
import ./turns { Bearing }

// The trail is spaced by distance, so that slow stretches and tremors don't outweigh the rest.
const trail_spacing = 10.0
const smallest_radius = 25.0
const largest_radius = 400.0

// A small first guess at the radius would make the first gentle move look like a jerk.
const smallest_first_radius = 90.0

// Speed is averaged over this long, which smooths out pixels and still catches a flick.
const speed_window = 60.0

// A pointer that stops sends no event, so it's taken to have stopped after this long without one.
const patience = 50.0

// How many degrees the hand had gone clockwise in all, at some time.
data Reading { time: F64, travel: F64 }

pub type Hand {
  pub readonly point: Point,
  pub readonly circle: Circle,
  pub readonly trail: List<Point>,
  readings: List<Reading>,
}

// A hand that takes hold at `point`. Until it has drawn some curve, it's taken to circle `center`.
pub fn Hand.new(point: Point, time: F64, center: Point) -> Hand {
  radius = max(point.distance_to(center), smallest_first_radius)
  Hand {
    point,
    circle: Circle { center, radius },
    trail: [point],
    readings: [Reading { time, travel: 0.0 }],
  }
}

pub fn Hand.bearing(self) -> Bearing {
  @point.bearing_from(@circle.center).round().to_int_clamped(-180, 180).floor_mod(360)
}

pub fn Hand.speed(self) -> Speed {
  degrees = (@latest().travel - @travel_at(@latest().time - speed_window)).abs()
  (degrees / 360.0 * 60_000.0 / speed_window).round().to_int_clamped(low: 0)
}

pub fn Hand.time(self) -> F64 { @latest().time }

// Whether anything that the hand did before `time` still counts toward its speed.
pub fn Hand.remembers_before(self, time: F64) -> Bool { @time() - speed_window < time }

pub fn Hand.move_to(edit self, point: Point, time: F64) {
  @record(time, @degrees_to(point))
  @point = point
  stride = point.distance_to(@trail[@trail.size - 1])
  if stride >= trail_spacing {
    @extend_trail(point)
    @refit(stride)
  }
}

// Lets time pass without a move.
pub fn Hand.wait_until(edit self, time: F64) {
  if time - patience > @latest().time { @record(time - patience, 0.0) }
}

// This measures along the rim and divides by the circle's radius. The plain angle would race
// whenever the hand strayed near the center, and the bridge would buzz with no jerk.
fn Hand.degrees_to(self, point: Point) -> F64 {
  center = @circle.center
  angle =
    (point.bearing_from(center) - @point.bearing_from(center) + 180.0).floor_mod(360.0) - 180.0
  reach = (point.distance_to(center) * @point.distance_to(center)).sqrt()
  angle * reach / @circle.radius
}

// The trail keeps about one lap, so the estimate forgets where the hand used to be.
fn Hand.extend_trail(edit self, point: Point) {
  @trail.push(point)
  var length = 0.0, oldest = @trail.size - 1
  while oldest > 0 and length < tau * @circle.radius {
    length += @trail[oldest].distance_to(@trail[oldest - 1])
    oldest -= 1
  }

  @trail.remove_range(0, oldest)
}

// The estimate eases toward each new fit, and covers most of the way in a sixth of a turn.
fn Hand.refit(edit self, stride: F64) {
  fit = fit_circle(@trail) else return
  if not (smallest_radius <= fit.radius <= largest_radius) { return }
  share = min(stride / fit.radius, 1.0)
  @circle.center += (fit.center - @circle.center) * share
  @circle.radius += (fit.radius - @circle.radius) * share
}

fn Hand.latest(self) -> Reading { @readings[@readings.size - 1] }

// An event can be stamped earlier than a frame that has already run, so time is kept from going
// back.
fn Hand.record(edit self, time: F64, degrees: F64) {
  reading = Reading { time: max(time, @latest().time), travel: @latest().travel + degrees }
  @readings.push(reading)
  while @readings.size > 2 and @readings[1].time <= reading.time - speed_window {
    _ = @readings.remove(0)
  }
}

fn Hand.travel_at(self, time: F64) -> F64 {
  index = @readings.find_last_where(reading => reading.time <= time) else return @readings[0].travel
  (before, after) = (@readings[index], @readings[index + 1])
  share = (time - before.time) / (after.time - before.time)
  before.travel + (after.travel - before.travel) * share
}
