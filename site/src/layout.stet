// Where the knots are drawn. Spans that grow at different rates soon have lengths that no flat web
// could have, so the picture only leans toward them, and zooms out to keep the web in view.
import ./patch { Patch }
import ./point { Point }
import ./sizes
import ./units
import ./web { Span }

// The board's length runs from the peg to the winch. On a phone, that's from top to bottom.
// `lettering` is the font size of its labels.
pub table Shape | length: F64 | breadth: F64 | lettering: F64 {
  wide          | 900.0       | 520.0        | 14.0
  upright       | 760.0       | 500.0        | 16.0
}

// Turns a position along and across the board into one on the screen, or back.
pub fn Shape.place(self, spot: Point) -> Point {
  if self == :upright { Point { x: spot.y, y: spot.x } } else { spot }
}

pub fn Shape.size(self) -> Point { @place(Point { x: @length, y: @breadth }) }

// Where the winch's centimeters a second are written, from its middle.
pub fn Shape.winch_figure(self) -> Point {
  if self == :wide { Point { y: 56.0 } } else { Point { x: 86.0, y: 6.0 } }
}

// The room that's kept around the knots, for the peg, the winch and the crumbs.
const room_before = 84.0
const room_after = 150.0
const room_beside = 62.0

const relaxing_rounds = 30

// How near a knot may be drawn to another, and to a span that isn't its own. The second keeps the
// letter that's written beside a knot off that span's clamp.
const knot_clearance = 88.0
const span_clearance = 57.0

// How near to a span a clamp has to be dropped.
const reach = 45.0

pub data Pose { at: Point, heading: F64 }

// A rope from a knot to something that's fixed to the ground.
pub data Tether { knot: Int, end: Point }

pub data Layout {
  shape: Shape,
  knots: List<Point>,
  spans: List<Span>,
  stretches: List<F64>,  // How many times its first length each span is.
  zoom: F64,             // How large the ground looks, compared with when the winch started.
  peg: Tether,
  winch: Tether,
  figures: List<Patch> = [],  // The room that the workshop's rulers take.
}

// `homes` has the knots' positions before any stretching, in centimeters.
pub fn Layout.new(homes: [Point], spans: [Span], shape: Shape = :wide) -> Layout {
  first_lengths = spans.map(span => (homes[span.to] - homes[span.from]).length())
  stretches = List.filled_by(spans.size, i => units.in_cm(spans[i].length) / first_lengths[i])
  overall = spans.sum(span => units.in_cm(span.length)) / first_lengths.sum()
  wanted = List.filled_by(spans.size, i => first_lengths[i] * lean(stretches[i] / overall))

  // The web starts a little small, so that it's seen to grow before the zoom has caught up.
  fill = 1.0 - 0.14 / overall
  (peg, winch) = tethers(homes, shape)
  Layout {
    shape,
    knots: untangle(homes, relax(homes, spans, wanted), spans, fill, shape)
      .map(knot => shape.place(knot)),
    spans,
    stretches,
    zoom: 1.0 / overall.sqrt(),
    peg,
    winch,
  }
}

// A draft, with its knots just where they're put. `places` are along and across the board.
pub fn Layout.unstretched(places: [Point], spans: [Span], shape: Shape) -> Layout {
  (peg, winch) = tethers(places, shape)
  knots = places.map(knot => shape.place(knot))
  Layout { shape, knots, spans, stretches: List.filled(spans.size, 1.0), zoom: 1.0, peg, winch }
}

// The limits keep every span long enough to read and to press.
fn lean(relative_stretch: F64) -> F64 { relative_stretch.sqrt().clamp(0.66, 1.6) }

// The peg's and the winch's. They have different knots, even on a web that lies straight across.
fn tethers(homes: [Point], shape: Shape) -> (Tether, Tether) {
  knots = List.filled_by(homes.size, knot => Int(knot))
  first = knots.max_by(knot => -homes[knot].x) else panic("a web has no knots")
  last = knots.filter(knot => knot != first).max_by(knot => homes[knot].x) else first
  midline = shape.breadth / 2.0
  (
    Tether { knot: first, end: shape.place(Point { x: 24.0, y: midline }) },
    Tether { knot: last, end: shape.place(Point { x: shape.length - 52.0, y: midline }) },
  )
}

// Nudges the spans toward their wanted lengths. A weak pull toward home stops the web from folding.
fn relax(homes: [Point], spans: [Span], wanted: [F64]) -> List<Point> {
  var knots: List<Point> = homes
  for _ in 0..relaxing_rounds {
    for i, span in spans {
      along = knots[span.to] - knots[span.from]
      nudge = along * (0.2 * (wanted[i] / along.length() - 1.0))
      knots[span.from] -= nudge
      knots[span.to] += nudge
    }

    for i, home in homes { knots[i] = knots[i].toward(home, 0.05) }
  }

  knots
}

// A tight web can fold over itself as it leans, so it only leans as far as it stays clear.
fn untangle(
  homes: [Point],
  leaning: [Point],
  spans: [Span],
  fill: F64,
  shape: Shape,
) -> List<Point> {
  all_the_way = fit(leaning, fill, shape)
  if is_clear(all_the_way, spans) { return all_the_way }

  var clear = fit(homes, fill, shape), so_far = 0.0, step = 0.5
  while step > 0.005 {
    further = List.filled_by(homes.size, i => homes[i].toward(leaning[i], so_far + step))
    drawn = fit(further, fill, shape)
    if is_clear(drawn, spans) {
      clear = drawn
      so_far += step
    }

    step /= 2.0
  }

  clear
}

fn is_clear(knots: [Point], spans: [Span]) -> Bool {
  lines = spans.map(span => Patch { from: knots[span.from], to: knots[span.to] })
  for i, span in spans {
    if (lines[i].to - lines[i].from).length() < sizes.shortest_span { return false }
    for j, other in spans[..i] {
      share_a_knot = span.touches(other.from) or span.touches(other.to)
      if not share_a_knot and lines[i].touches(lines[j]) { return false }
    }
  }

  every knot, at in knots {
    knots[..knot].all(other => (other - at).length() >= knot_clearance) and every i, span in spans {
      span.touches(knot) or not lines[i].touches(patch.disc(at, span_clearance))
    }
  }
}

fn extent(values: [F64]) -> (F64, F64) { (values.min() else 0.0, values.max() else 0.0) }

// Centers the knots, and scales them to take up this fraction of the room that there is.
pub fn fit(knots: [Point], fill: F64, shape: Shape) -> List<Point> {
  (left, right) = extent(knots.map(knot => knot.x))
  (top, bottom) = extent(knots.map(knot => knot.y))
  room = Point { x: shape.length - room_before - room_after, y: shape.breadth - 2.0 * room_beside }
  scale = fill * min(room.x / max(right - left, 1.0), room.y / max(bottom - top, 1.0))
  middle = Point { x: (left + right) / 2.0, y: (top + bottom) / 2.0 }
  center = Point { x: room_before + room.x / 2.0, y: shape.breadth / 2.0 }
  knots.map(knot => center + (knot - middle) * scale)
}

pub fn Layout.ends(self, span: Int) -> (Point, Point) {
  (@knots[@spans[span].from], @knots[@spans[span].to])
}

// The SVG path along a span.
pub fn Layout.path(self, span: Int) -> Text {
  (from, to) = @ends(span)
  "M{from.x} {from.y}L{to.x} {to.y}"
}

// Stiffer rubber is thicker, and any rubber thins as it stretches.
pub fn Layout.thickness(self, span: Int) -> F64 {
  (10.0 + F64(@spans[span].stiffness.value) * 1.5) / @stretches[span].pow(0.3)
}

// The angle at which writing lies along a span without being upside down.
pub fn Layout.slant(self, span: Int) -> F64 {
  (from, to) = @ends(span)
  ((to - from).angle() + 90.0).floor_mod(180.0) - 90.0
}

pub fn Layout.middle(self, span: Int) -> Point {
  (from, to) = @ends(span)
  from.toward(to, 0.5)
}

// The transform for something that lies along the middle of a span.
pub fn Layout.midway(self, span: Int) -> Text { @middle(span).transform(@slant(span)) }

// Whether a span's upper side faces away from the rest of the web, and so has more room for a
// label. A span near the middle counts as facing up, so that its label doesn't hop from side to
// side.
pub fn Layout.is_top_outside(self, span: Int) -> Bool {
  var outward = Point {}
  for knot in @knots { outward += (@ends(span).0 - knot) / F64(@knots.size) }
  outward.dot(Point.at_angle(@slant(span) - 90.0)) > -60.0
}

// The direction in which a span leaves one of its knots.
pub fn Layout.bearing(self, knot: Int, span: Int) -> F64 {
  (@knots[@spans[span].other_end(knot)] - @knots[knot]).angle()
}

// How far an arrow's tip is from its knot. On a short span its shaft shrinks, so that the whole
// head stops short of a clamp.
pub fn Layout.arrow_length(self, span: Int) -> F64 {
  (from, to) = @ends(span)
  to_middle = max((to - from).length(), sizes.shortest_span) / 2.0
  min(to_middle - sizes.room_beyond_arrow, sizes.longest_arrow)
}

pub fn Layout.spans_at(self, knot: Int) -> List<Int> {
  List.filled_by(@spans.size, span => Int(span)).filter(span => @spans[span].touches(knot))
}

// The span that's next after this one, going clockwise round a knot.
pub fn Layout.next_clockwise(self, knot: Int, span: Int) -> Int {
  @spans_at(knot)
      .filter(other => other != span)
      .min_by(other => (@bearing(knot, other) - @bearing(knot, span)).floor_mod(360.0))
    else span
}

// The span that a clamp would land on if it were dropped here.
pub fn Layout.span_near(self, spot: Point) -> Int? {
  List
    .filled_by(@spans.size, span => Int(span))
    .filter(span => @distance_to(span, spot) <= reach)
    .min_by(span => @distance_to(span, spot))
}

fn Layout.distance_to(self, span: Int, spot: Point) -> F64 {
  (from, to) = @ends(span)
  spot.distance_to(from, to)
}

// The middle of each gap between the ropes at a knot, the widest first.
pub fn Layout.gaps_at(self, knot: Int) -> List<F64> {
  var angles = @spans_at(knot).map(span => @bearing(knot, span))
  for tether in [@peg, @winch] {
    if tether.knot == knot { angles.push((tether.end - @knots[knot]).angle()) }
  }

  angles.sort()
  gaps = List.filled_by(angles.size, i => (angles[i], angles.get(i + 1) else (angles[0] + 360.0)))
  gaps.sorted_by(((from, to)) => from - to).map(((from, to)) => (from + to) / 2.0)
}

// Where a knot's letter is written while an ant stands on it, about to leave by this span.
pub fn Layout.stand_in(self, knot: Int, exit: Int) -> Point {
  @knots[knot] + Point.at_angle(@bearing(knot, exit) - 90.0) * 30.0
}
