// A position or a direction in the plane, with y pointing down.
pub data Point { x: F64 = 0.0, y: F64 = 0.0 }
pub Point is vector

pub fn Point.length(self) -> F64 { @x.hypot(@y) }

pub fn Point.dot(self, other: Point) -> F64 { @x * other.x + @y * other.y }

// Angles are in degrees, clockwise from the right, as in SVG.
pub fn Point.angle(self) -> F64 { @y.atan2(@x).to_degrees().floor_mod(360.0) }

pub fn Point.at_angle(angle: F64) -> Point {
  Point { x: angle.to_radians().cos(), y: angle.to_radians().sin() }
}

pub fn Point.toward(self, other: Point, fraction: F64) -> Point { self + (other - self) * fraction }

// How far this is from the nearest point on the line between two others, which may be the same.
pub fn Point.distance_to(self, from: Point, to: Point) -> F64 {
  if from == to { return (self - from).length() }
  fraction = (self - from).dot(to - from) / (to - from).dot(to - from)
  (self - from.toward(to, fraction.clamp(0.0, 1.0))).length()
}

// An SVG transform that moves the origin here, and turns it.
pub fn Point.transform(self, angle: F64 = 0.0) -> Text {
  "translate({@x.to_fixed(2)} {@y.to_fixed(2)}) rotate({angle.to_fixed(1)})"
}

// The `points` of a polyline or a polygon.
pub fn listed(points: [Point]) -> Text {
  points.map(point => "{point.x.to_fixed(2)},{point.y.to_fixed(2)}").join(" ")
}
