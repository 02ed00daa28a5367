// The room that something takes up on the board.
import ./point { Point }

// All that's within `radius` of a line, or of a point if the line's ends are the same.
pub data Patch { from: Point, to: Point, radius: F64 = 0.0 }

pub fn disc(center: Point, radius: F64) -> Patch { Patch { from: center, to: center, radius } }

// Whether the two points are on opposite sides of this patch's line.
fn Patch.parts(self, one: Point, other: Point) -> Bool {
  across = Point { x: @from.y - @to.y, y: @to.x - @from.x }
  across.dot(one - @from) * across.dot(other - @from) < 0.0
}

// Whether the range between a and b is more than `reach` from the one between c and d.
fn are_apart(a: F64, b: F64, c: F64, d: F64, reach: F64) -> Bool {
  min(a, b) - max(c, d) > reach or min(c, d) - max(a, b) > reach
}

pub fn Patch.touches(self, other: Patch) -> Bool {
  reach = @radius + other.radius

  // Most pairs are far apart, and this is much the quickest way to tell.
  if are_apart(@from.x, @to.x, other.from.x, other.to.x, reach) { return false }
  if are_apart(@from.y, @to.y, other.from.y, other.to.y, reach) { return false }

  @from.distance_to(other.from, other.to) <= reach
    or @to.distance_to(other.from, other.to) <= reach
    or other.from.distance_to(@from, @to) <= reach
    or other.to.distance_to(@from, @to) <= reach
    or (@parts(other.from, other.to) and other.parts(@from, @to))
}
