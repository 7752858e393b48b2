// Where on the pad the dial is drawn, and how large.
import ./geometry { Point }
import ./session { pad_height, pad_width }

// At its full size, the dial draws nothing further than this from its hub, across or down.
pub const dial_reach = 220.0

// The hub stops this far from an edge, so that the dial doesn't get too small to read.
const least_room = 100.0

// The dial is shrunk until it reaches just `room` from its `hub`.
pub data Placement { hub: Point, room: F64 }

pub fn Placement.scale(self) -> F64 { @room / dial_reach }

// The dial of a hand that circles `center`, which may be anywhere.
pub fn place_dial(center: Point) -> Placement {
  spec is_a_place = center.x.is_finite() and center.y.is_finite()
  claim if is_a_place {
    100.0 <= result.room <= dial_reach and has_room(result.hub, result.room)
  }

  claim if 100.0 <= center.x <= 420.0 and 100.0 <= center.y <= 350.0 { result.hub == center }
  claim if 220.0 <= center.x <= 300.0 and 220.0 <= center.y <= 230.0 { result.room == dial_reach }

  x = center.x.clamp(least_room, pad_width - least_room)
  y = center.y.clamp(least_room, pad_height - least_room)
  to_nearest_edge = min(min(x, pad_width - x), min(y, pad_height - y))
  Placement { hub: Point { x, y }, room: min(to_nearest_edge, dial_reach) }
}

spec fn has_room(hub: Point, room: F64) -> Bool {
  room <= hub.x and room <= 520.0 - hub.x and room <= hub.y and room <= 450.0 - hub.y
}

test "the dial never jumps as the center wanders" (x: i16, y: i16) {
  center = Point { x: F64(x % 600), y: F64(y % 600) }
  before = place_dial(center)
  after = place_dial(center + each(Point { x: 1.0 }, Point { y: 1.0 }))
  expect after.hub.distance_to(before.hub) <= 1.0
  expect after.scale().is_near(before.scale(), 0.005)
}
