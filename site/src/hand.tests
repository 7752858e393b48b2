import random
import ./geometry { polar }
import ./paths { in_whole_pixels }

const guess = Point { x: 260.0, y: 240.0 }

// Follows a path for six seconds, as a 60 Hz mouse would report it, in whole pixels. Returns the
// hand, and its speeds after the first two seconds.
fn follow(path: fn(F64) -> Point) -> (Hand, List<Int>) {
  var hand = Hand(path(0.0), 0.0, guess), speeds = List<Int>()
  for frame in 1..=360 {
    seconds = F64(frame) / 60.0
    hand.move_to(in_whole_pixels(path(seconds)), seconds * 1000.0)
    hand.wait_until(seconds * 1000.0 + 5.0)
    if seconds > 2.0 { speeds.push(hand.speed()) }
  }

  (hand, speeds)
}

// In these tests, 240 degrees a second is 40 turns a minute.
test "it finds a circle of any size that's far from the guess, in either direction" {
  center = Point { x: 400.0, y: 130.0 }
  radius = each(45.0, 110.0, 220.0)
  rate = each(240.0, -240.0)
  (hand, speeds) = follow(seconds => center + polar(radius, rate * seconds))
  expect hand.circle.center.distance_to(center) < 1.0
  expect hand.circle.radius.is_near(radius, 1.0)
  expect speeds.all(speed => 36 <= speed <= 44)
}

type KnownRadius = Int where 25 <= it <= 400
type DrawnRadius = Int where 30 <= it <= 225
type Stride = Int where 2 <= it <= 20

// What the hand did earlier can leave any estimate behind. It takes one lap of that circle to
// forget it.
test "whatever circle it had found, it goes on to find the one that's being drawn" (
  offset: (i8, i8),
  known_radius: KnownRadius,
  radius: DrawnRadius,
  start: Bearing,
  degrees: Stride,
) {
  var hand = Hand(guess + polar(F64(radius), F64(start)), 0.0, guess)
  center = guess + Point { x: F64(offset.0), y: F64(offset.1) }
  hand.circle = Circle { center, radius: F64(known_radius) }
  for report in 1..=(360 * known_radius / radius + 720) / degrees {
    hand.move_to(guess + polar(F64(radius), F64(start + degrees * report)), F64(16 * report))
  }

  expect hand.circle.radius.is_near(F64(radius), 1.0)
  expect hand.circle.center.distance_to(guess) < 1.0
}

test "it keeps up with a center that wanders" {
  (hand, speeds) =
    follow(seconds => guess + Point { x: 25.0 * seconds } + polar(100.0, 240.0 * seconds))
  expect hand.circle.center.distance_to(guess + Point { x: 150.0 }) < 30.0
  expect speeds.all(speed => 34 <= speed <= 46)
}

test "a shaky oval at a steady pace stays under the usual speed for ending a buzz" (seed: u8) {
  var rng = random.new(seed)
  (hand, speeds) = follow(seconds => {
    on_circle = polar(90.0, 240.0 * seconds)
    tremor = Point { x: rng.float() - 0.5, y: rng.float() - 0.5 } * 3.0
    guess + Point { x: on_circle.x * 1.3, y: on_circle.y } + tremor
  })

  expect hand.circle.center.distance_to(guess) < 6.0
  expect speeds.all(speed => 25 < speed < 56)
}

test "a hand that trembles in place doesn't move the center" {
  var (hand, _) = follow(seconds => guess + polar(100.0, 240.0 * seconds))
  spot = hand.point
  for i in 0..500 {
    hand.move_to(spot + polar(3.0, F64(i * 100)), 6000.0 + F64(i * 16))
  }

  expect hand.circle.center.distance_to(guess) < 1.0
}

test "a hand that stops has no speed a moment later" {
  var (hand, _) = follow(seconds => guess + polar(100.0, 240.0 * seconds))
  hand.wait_until(6040.0)
  expect hand.speed() > 36
  hand.wait_until(6111.0)
  expect hand.speed() == 0
}

test "after a second's silence, a short move is a fresh start, and a long one took the whole second" {
  (degrees, speed) = each((9.0, 25), (-9.0, 25), (60.0, 10), (-60.0, 10))
  var hand = Hand(guess + polar(100.0, 0.0), 0.0, guess)
  for time in 10..=990 by 10 { hand.wait_until(F64(time)) }
  hand.move_to(guess + polar(100.0, degrees), 1000.0)
  expect hand.speed() == speed
}

test "wild moves, at times that repeat or go back, leave a usable circle" (
  moves: List<(i8, i8, u8)>,
) {
  var hand = Hand(guess, 0.0, guess)
  for (x, y, time) in moves {
    hand.move_to(guess + Point { x: F64(x), y: F64(y) }, F64(time))
    _ = (hand.speed(), hand.bearing(), hand.onset(80))
    expect hand.circle.center.distance_to(guess).is_finite()
    expect smallest_radius <= hand.circle.radius <= largest_radius
  }
}
