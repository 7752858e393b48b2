import ./bridge { Motion, Speed }
import ./turns { Bearing, Buzz, Onset, Position, Turn }

// A whole clockwise turn, with a buzz at each of these positions.
pub fn turn_with(positions: [Position]) -> Turn {
  buzzes =
    List.filled_by(positions.size, i => Buzz { number: i, from: positions[i], to: positions[i], time: 0 })
  Turn { direction: :clockwise, is_whole: true, buzzes }
}

// A speed that owes nothing to a tremor.
pub fn sure(speed: Speed) -> Motion { Motion { speed, reached: speed, dropped_to: speed } }

pub fn onset_at(bearing: Bearing, time: Int = 0) -> Onset { Onset { bearing, time } }
