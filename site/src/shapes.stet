// SVG paths around the origin. Angles are in degrees clockwise from the top.
import ./geometry { Point, polar }
import ./turns { Direction, line_to_top }

// Where on the screen a position in a turn lies.
pub fn angle_of(position: Int, direction: Direction) -> F64 {
  F64(direction.sign * (position - line_to_top))
}

pub fn coordinates(point: Point) -> Text { "{point.x.to_fixed(1)},{point.y.to_fixed(1)}" }

pub fn arc(radius: F64, from: F64, to: F64) -> Text {
  "M {coordinates(polar(radius, from))} {arc_onward(radius, from, to)}"
}

// A slice of the ring between two radii.
pub fn wedge(inner: F64, outer: F64, from: F64, to: F64) -> Text {
  "{arc(outer, from, to)} L {coordinates(polar(inner, to))} {arc_onward(inner, to, from)} Z"
}

fn arc_onward(radius: F64, from: F64, to: F64) -> Text {
  large = if (to - from).abs() > 180.0 { 1 } else { 0 }
  sweep = if to > from { 1 } else { 0 }
  "A {radius} {radius} 0 {large} {sweep} {coordinates(polar(radius, to))}"
}
