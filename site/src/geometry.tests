const center = Point { x: 300.0, y: -40.0 }

fn arc(from: Int, degrees: Int) -> List<Point> {
  List.filled_by(degrees / 5 + 1, i => center + polar(70.0, F64(from + 5 * i)))
}

test "bearings run clockwise from the top" {
  expect polar(10.0, 0.0).distance_to(Point { y: -10.0 }) < 1e-9
  expect polar(10.0, 90.0).distance_to(Point { x: 10.0 }) < 1e-9
  expect (center + polar(10.0, 120.0)).bearing_from(center).is_near(120.0, 1e-9)
}

test "any third of a circle gives the whole" (from: u8) {
  circle = fit_circle(arc(2 * Int(from), 120)) else panic("no circle was found")
  expect circle.center.distance_to(center) < 1e-6 and circle.radius.is_near(70.0, 1e-6)
}

test "a short arc, a line and a single spot have no center" {
  expect fit_circle(arc(0, 40)) is none
  expect fit_circle(List.filled_by(20, i => Point { x: F64(i), y: F64(3 * i) })) is none
  expect fit_circle(List.filled(20, center)) is none
  expect fit_circle([]) is none
}
