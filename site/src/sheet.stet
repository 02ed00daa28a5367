// The part of the plane that the workshop's board shows, in centimeters.
import ./design { Coordinate, Design, farthest }
import ./footprints
import ./layout { Layout, Shape }
import ./limits
import ./point { Point }

pub data Sheet { left: Int, top: Int, right: Int, bottom: Int }

// It's as large as a web may be, and starts at (0, 0). It shifts or grows just enough to hold every
// knot.
pub fn Sheet.new(draft: Design) -> Sheet {
  (left, right) = range_over(draft.knots.map(it => Int(it.x)), limits.width)
  (top, bottom) = range_over(draft.knots.map(it => Int(it.y)), limits.height)
  Sheet { left, top, right, bottom }
}

fn range_over(values: [Int], size: Int) -> (Int, Int) {
  (least, greatest) = (values.min() else 0, values.max() else 0)
  start = min(least, max(0, greatest - size))
  (start, max(greatest, start + size))
}

// Where its top left corner is along and across the board, and how many units make a centimeter.
fn Sheet.placing(self, shape: Shape) -> (Point, F64) {
  corners = layout.fit([point_at(@left, @top), point_at(@right, @bottom)], 1.0, shape)
  (corners[0], (corners[1].x - corners[0].x) / F64(@right - @left))
}

fn point_at(x: Int, y: Int) -> Point { Point { x: F64(x), y: F64(y) } }

pub fn Sheet.on_board(self, x: Int, y: Int, shape: Shape) -> Point {
  (corner, scale) = @placing(shape)
  shape.place(corner + point_at(x - @left, y - @top) * scale)
}

pub fn Sheet.in_cm(self, on_board: Point, shape: Shape) -> Point {
  (corner, scale) = @placing(shape)
  point_at(@left, @top) + (shape.place(on_board) - corner) / scale
}

pub fn whole_place(cm: Point) -> (Coordinate, Coordinate) {
  (
    cm.x.round().to_int_clamped(-farthest, farthest),
    cm.y.round().to_int_clamped(-farthest, farthest),
  )
}

// A dragged knot can leave the sheet, but not the board.
pub fn Sheet.nearest_place(self, cm: Point, shape: Shape) -> (Coordinate, Coordinate) {
  margin = Point { x: 24.0, y: 24.0 }
  (low, high) = (@in_cm(margin, shape), @in_cm(shape.size() - margin, shape))
  whole_place(Point { x: cm.x.clamp(low.x, high.x), y: cm.y.clamp(low.y, high.y) })
}

// There's a line every 10 cm, or more on a sheet that has grown.
fn Sheet.step(self) -> Int {
  10
    * max((@right - @left).ceil_div(2 * limits.width), (@bottom - @top).ceil_div(2 * limits.height))
}

// Where the lines between these two edges go. A very long sheet may have none across it.
pub fn Sheet.marks(self, from: Int, to: Int) -> List<Int> {
  step = @step()
  first = from.ceil_div(step)
  List.filled_by(to.floor_div(step) - first + 1, i => (first + i) * step)
}

// A figure on a ruler. It's at the board's edge, in line with its mark.
pub data Figure { text: Text, center: Point }

pub fn Sheet.figures(self, shape: Shape) -> List<Figure> {
  along =
    @marks(@left, @right).map(cm => figure("x", cm, @on_board(cm, @top, shape), shape == :wide))
  along
    + @marks(@top, @bottom).map(cm => figure("y", cm, @on_board(@left, cm, shape), shape != :wide))
}

fn figure(axis: Str, cm: Int, mark: Point, is_on_top: Bool) -> Figure {
  Figure {
    text: if cm == 0 { "{axis} = 0" } else { "{cm}" },
    center: if is_on_top { Point { x: mark.x, y: 12.0 } } else { Point { x: 22.0, y: mark.y } },
  }
}

// The peg is in line with a ruler, so it goes halfway between the nearest two figures.
fn Sheet.peg_between_figures(self, peg: Point, shape: Shape) -> Point {
  step = @step()
  (_, y) = whole_place(@in_cm(peg, shape))
  halfway = @on_board(@left, Int(y).floor_div(step) * step + step / 2, shape)
  shape.place(Point { x: shape.place(peg).x, y: shape.place(halfway).y })
}

// The draft has to have a knot.
pub fn Sheet.picture(self, draft: Design, shape: Shape) -> Layout {
  places = draft.knots.map(knot => shape.place(@on_board(knot.x, knot.y, shape)))
  var drawn = Layout.unstretched(places, draft.unstretched_spans(), shape)
  drawn.peg.end = @peg_between_figures(drawn.peg.end, shape)
  drawn.figures = @figures(shape).map(it => footprints.figure(it.text, it.center, shape))
  drawn
}

// Where a new knot goes: near the last one if there's a clear spot, and else where there's most
// room.
pub fn free_spot(draft: Design) -> (Int, Int) {
  (area, homes) = (Sheet(draft), draft.homes())
  last = homes.last() else return (0, 0)
  spots = List.filled_by(17 * 11, i => (area.left + 5 * (i % 17), area.top + 5 * (i / 17)))
  spots.min_by(((x, y)) => {
    at = point_at(x, y)
    gaps = homes.map(home => (home - at).length())
      + draft.spans.map(plan => at.distance_to(homes[plan.from], homes[plan.to]))
    (-min(gaps.min() else 0.0, comfortable_gap), (at - last).length())
  }) else (0, 0)
}

const comfortable_gap = 30.0
