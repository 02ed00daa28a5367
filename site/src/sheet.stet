// The part of the plane that the workshop's board shows, in centimeters.
import ./design { Design }
import ./limits
import ./point { Point }

pub data Sheet { left: Int, top: Int, right: Int, bottom: Int }

// It's as large as a web may be, and starts at (0, 0). It shifts or grows just enough to hold every
// knot.
pub fn Sheet.new(draft: Design) -> Sheet {
  (left, right) = range_over(draft.knots.map(it => Int(it.x)), limits.width)
  (top, bottom) = range_over(draft.knots.map(it => Int(it.y)), limits.height)
  Sheet { left, top, right, bottom }
}

fn range_over(values: [Int], size: Int) -> (Int, Int) {
  (least, greatest) = (values.min() else 0, values.max() else 0)
  start = min(least, max(0, greatest - size))
  (start, max(greatest, start + size))
}

// Where a new knot goes: near the last one if there's a clear spot, and else where there's most
// room.
pub fn free_spot(draft: Design) -> (Int, Int) {
  (area, homes) = (Sheet(draft), draft.homes())
  last = homes.last() else return (0, 0)
  spots = List.filled_by(17 * 11, i => (area.left + 5 * (i % 17), area.top + 5 * (i / 17)))
  spots.min_by(((x, y)) => {
    at = Point { x: F64(x), y: F64(y) }
    gaps = homes.map(home => (home - at).length())
      + draft.spans.map(rope => at.distance_to(homes[rope.from], homes[rope.to]))
    (-min(gaps.min() else 0.0, comfortable_gap), (at - last).length())
  }) else (0, 0)
}

const comfortable_gap = 30.0
