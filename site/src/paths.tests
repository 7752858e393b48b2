// Where a made-up hand is, and where a pointer says that it is. Times are in milliseconds, and
// angles are degrees clockwise from the top.
import ./geometry { Point, polar }
import ./session { handle_radius, pad_center }
import ./turns { Bearing, Direction }

pub const small_radius = 55.0

pub fn on_ring(angle: F64) -> Point { pad_center + polar(handle_radius, angle) }

// A hand on the ring that leaves the top at time 0, at this many turns a minute.
pub fn steady_hand(speed: Int, time: F64) -> Point { on_ring(F64(speed) * 360.0 * time / 60_000.0) }

pub fn in_whole_pixels(point: Point) -> Point { Point { x: point.x.round(), y: point.y.round() } }

// Which way a tremor goes: toward a bearing and back, with the circle, or round a loop of its own.
pub type Sway = straight(Bearing) | along_rim | across_rim | looping(Direction)

// A sine wave, `size` either way.
pub data Tremor { size: F64, hertz: F64 = 8.0, sway: Sway = :straight(90) }

pub type HertzTenths = Int where 40 <= it <= 120

pub const no_tremor = Tremor { size: 0.0 }

// The whole pixel that a hand is at, `angle` degrees round a circle in the middle of the pad.
pub fn Tremor.point_at(self, radius: F64, angle: F64, time: F64) -> Point {
  phase = 0.36 * @hertz * time
  swing = @size * phase.to_radians().sin()
  offset = match @sway {
    :straight(bearing) => polar(swing, F64(bearing))
    :along_rim => polar(swing, angle + 90.0)
    :across_rim => polar(swing, angle)
    :looping(direction) => polar(@size, F64(direction.sign) * phase)
  }

  in_whole_pixels(pad_center + polar(radius, angle) + offset)
}
