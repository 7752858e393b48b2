import ./bridge { Motion, Speed }
import ./practice { Practice }
import ./turns { Bearing, Buzz, Onset, Position, Turn }

// A whole clockwise turn, with a buzz at each of these positions.
pub fn turn_with(positions: [Position]) -> Turn {
  buzzes = List.filled_by(positions.size, i => Buzz {
    number: i,
    from: positions[i],
    to: positions[i],
    time: 0,
  })

  Turn { direction: :clockwise, is_whole: true, buzzes }
}

// A whole clockwise turn, with a buzz in the middle of each sector at each of these times.
pub fn turn_at(times: [Int]) -> Turn {
  var turn = turn_with(List.filled_by(times.size, i => 45 + i * 360 / times.size))
  for i, time in times { turn.buzzes[i].time = time }
  turn
}

// A speed that owes nothing to a tremor.
pub fn sure(speed: Speed) -> Motion { Motion { speed, reached: speed, dropped_to: speed } }

pub fn onset_at(bearing: Bearing, time: Int = 0) -> Onset { Onset { bearing, time } }

// Each of six turns has a mark within 10 degrees of each of these angles. They're degrees past the
// top, in the direction of the turn.
pub fn expect_marks_near(practice: Practice, angles: [Int]) {
  expect practice.attempted == 6
  for attempt in practice.recent {
    expect attempt.turn.buzzes.size == angles.size
    for i, buzz in attempt.turn.buzzes { expect angles[i] - 10 <= buzz.from - 45 <= angles[i] + 10 }
  }
}
