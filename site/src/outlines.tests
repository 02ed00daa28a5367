// The shapes of things on the board, for the tests that measure the gaps between them.
import ./point { Point }

// All that's within `radius` of a point, a line or a convex polygon, in the board's own units.
pub data Outline { name: Text, corners: List<Point>, radius: F64 = 0.0 }

fn Outline.edges(self) -> List<(Point, Point)> {
  List.filled_by(@corners.size, i => (@corners[i], @corners[(i + 1) % @corners.size]))
}

fn distance_to_edge(spot: Point, from: Point, to: Point) -> F64 {
  if (spot - from).dot(to - from) <= 0.0 { return (spot - from).length() }
  if (spot - to).dot(from - to) <= 0.0 { return (spot - to).length() }
  (spot - from).dot(Point.at_angle((to - from).angle() + 90.0)).abs()
}

// Whether a line along one of this outline's edges has all of the other beyond it.
fn Outline.is_fenced_from(self, other: Outline) -> Bool {
  @edges().any(((from, to)) => {
    outward = Point { x: to.y - from.y, y: from.x - to.x }
    other.corners.all(corner => (corner - from).dot(outward) > 0.0)
  })
}

fn Outline.nearest_corner(self, other: Outline) -> F64 {
  @edges()
      .flat_map(((from, to)) => other.corners.map(corner => distance_to_edge(corner, from, to)))
      .min()
    else panic("an outline has no corners")
}

// This is 0 or less for outlines that touch. Polygons have to go round clockwise.
pub fn gap(one: Outline, other: Outline) -> F64 {
  if not one.is_fenced_from(other) and not other.is_fenced_from(one) { return 0.0 }
  min(one.nearest_corner(other), other.nearest_corner(one)) - one.radius - other.radius
}

pub fn turned(name: Str, center: Point, angle: F64, corners: [(F64, F64)]) -> Outline {
  (along, across) = (Point.at_angle(angle), Point.at_angle(angle + 90.0))
  Outline { name, corners: corners.map(((x, y)) => center + along * x + across * y) }
}

pub fn rectangle(name: Str, center: Point, angle: F64, width: F64, height: F64) -> Outline {
  (x, y) = (width / 2.0, height / 2.0)
  turned(name, center, angle, [(-x, -y), (x, -y), (x, y), (-x, y)])
}

// The measure of gaps needs an edge on one outline or the other.
pub fn circle(name: Str, at: Point, radius: F64) -> Outline {
  Outline { ..rectangle(name, at, 0.0, 0.01, 0.01), radius }
}

test "the measure of gaps sees a crossing, a corner and a clear miss" {
  label = rectangle("a label", Point {}, 0.0, 60.0, 20.0)
  rope = Outline { name: "a rope", corners: [Point { y: -50.0 }, Point { y: 50.0 }] }
  expect gap(label, rope) == 0.0
  expect gap(label, Outline { name: "a knot", corners: [Point { x: 33.0, y: 14.0 }], radius: 4.0 })
    .is_near(1.0, 0.001)
  expect gap(label, rectangle("another", Point { x: 47.0 }, 90.0, 60.0, 20.0)).is_near(7.0, 0.001)
}
