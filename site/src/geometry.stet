// Points and circles in the plane, with y pointing down.

pub data Point { x: F64 = 0.0, y: F64 = 0.0 }
pub Point is vector

pub fn Point.distance_to(self, other: Point) -> F64 { (@x - other.x).hypot(@y - other.y) }

// Degrees clockwise from straight up, from -180 to 180.
pub fn Point.bearing_from(self, center: Point) -> F64 {
  (@x - center.x).atan2(center.y - @y).to_degrees()
}

// The point that's `radius` from the origin, `bearing` degrees clockwise from straight up.
pub fn polar(radius: F64, bearing: F64) -> Point {
  Point { x: bearing.to_radians().sin(), y: -bearing.to_radians().cos() } * radius
}

pub data Circle { center: Point, radius: F64 }

// Roundness is 0 for a straight line and 1 for a full circle. This is about a quarter circle's.
const least_roundness = 0.15

// The circle that best fits the points, by least squares (Kåsa's method). It's none if they curve
// too little to say where the center is.
pub fn fit_circle(points: [Point]) -> Circle? {
  if points.size < 6 { return none }
  count = F64(points.size)
  mean = Point { x: points.sum(point => point.x), y: points.sum(point => point.y) } / count

  var xx = 0.0, xy = 0.0, yy = 0.0, pull = Point {}
  for point in points {
    offset = point - mean
    xx += offset.x * offset.x
    xy += offset.x * offset.y
    yy += offset.y * offset.y
    pull += offset * ((offset.x * offset.x + offset.y * offset.y) / 2.0)
  }

  determinant = xx * yy - xy * xy
  if 4.0 * determinant <= least_roundness * (xx + yy) * (xx + yy) { return none }

  shift = Point { x: pull.x * yy - pull.y * xy, y: pull.y * xx - pull.x * xy } / determinant
  radius = (shift.x * shift.x + shift.y * shift.y + (xx + yy) / count).sqrt()
  Circle { center: mean + shift, radius }
}
