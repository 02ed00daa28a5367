// The limits that a web has to keep before it can be played, and the ways in which a draft breaks
// them. The geometry is in whole numbers, so that a knot right at a limit is always within it.
import ./ant { Name }
import ./design { AntPlan, Design, Knot, SpanPlan }

pub const most_knots = 8
pub const most_spans = 12
pub const longest_title = 30

// In centimeters.
pub const width = 80
pub const height = 50
pub const knot_gap = 20
pub const span_gap = 15

pub const fastest_winch = 100
pub const most_strength = 120
pub const latest_start = 30

// A par that a maker may choose, in seconds.
pub const longest_par = 150

pub type Par = Int where 1 <= it <= longest_par

pub type Fault =
  | title
  | winch
  | knot_count
  | too_wide(left: Int, right: Int)
  | too_tall(top: Int, bottom: Int)
  | near_knot(knot: Int, other: Int)
  | near_span(knot: Int, span: Int)
  | span_count
  | unjoined(knots: List<Int>)
  | crossing(span: Int, other: Int)
  | doubled(span: Int, other: Int)
  | no_free_span
  | no_ants
  | no_nest(Name)
  | no_crumb(Name)
  | crumb_at_nest(Name)
  | strength(Name)
  | start(Name)

pub fn Fault.is_at_knot(self, knot: Int) -> Bool {
  match self {
    :too_wide(one, other) | :too_tall(one, other) | :near_knot(one, other) =>
      knot == one or knot == other
    :near_span(near, _) => knot == near
    :unjoined(strays) => strays.has(knot)
    else => false
  }
}

pub fn Fault.is_at_span(self, span: Int) -> Bool {
  match self {
    :crossing(one, other) | :doubled(one, other) => span == one or span == other
    :near_span(_, near) => span == near
    else => false
  }
}

pub fn is_title(text: Str) -> Bool { not text.is_blank() and text.char_count() <= longest_title }

pub fn parse_par(text: Str) -> Par? { Par.of(try text.trim().parse_digits(10)) }

pub fn faults(title: Str, draft: Design) -> List<Fault> {
  if is_title(title) { design_faults(draft) } else { [Fault.title] + design_faults(draft) }
}

// A design with none of these has a start, whatever its title.
pub fn design_faults(draft: Design) -> List<Fault> {
  claim if result.is_empty() {
    2 <= draft.knots.size <= 8
      and draft.spans.size <= 12
      and 1 <= draft.winch <= 100
      and draft.ants.size >= 1
      and every plan in draft.ants {
        plan.nest is some(nest)
          and plan.crumb is some(crumb)
          and nest != crumb
          and 1 <= plan.strength <= 120
          and 0 <= plan.start <= 30
      }
  }

  var found = List<Fault>()
  if not (1 <= draft.winch <= fastest_winch) { found.push(:winch) }
  found + knot_faults(draft) + span_faults(draft) + ant_faults(draft.ants)
}

fn knot_faults(draft: Design) -> List<Fault> {
  knots = draft.knots
  var found = List<Fault>()
  if not (2 <= knots.size <= most_knots) { found.push(:knot_count) }
  if ends_beyond(width, knots.map(it => Int(it.x))) is some((left, right)) {
    found.push(:too_wide(left, right))
  }

  if ends_beyond(height, knots.map(it => Int(it.y))) is some((top, bottom)) {
    found.push(:too_tall(top, bottom))
  }

  for number, knot in knots {
    for other, earlier in knots[..number] {
      if dot(knot, earlier, earlier) < knot_gap * knot_gap { found.push(:near_knot(other, number)) }
    }

    for span, plan in draft.spans {
      if not plan.touches(number) and is_near(knot, knots[plan.from], knots[plan.to]) {
        found.push(:near_span(number, span))
      }
    }
  }

  found
}

fn span_faults(draft: Design) -> List<Fault> {
  var found = List<Fault>()
  if draft.spans.size > most_spans { found.push(:span_count) }
  strays = unjoined(draft)
  if not strays.is_empty() { found.push(:unjoined(strays)) }

  for span, plan in draft.spans {
    for other, earlier in draft.spans[..span] {
      if plan.joins(earlier.from, earlier.to) { found.push(:doubled(span, other)) }
      if straddles(draft.knots, plan, earlier) and straddles(draft.knots, earlier, plan) {
        found.push(:crossing(span, other))
      }
    }
  }

  if 0 < draft.spans.size == draft.clamps.size { found.push(:no_free_span) }
  found
}

// There are only four names, and no two ants share one, so there can't be too many.
fn ant_faults(ants: [AntPlan]) -> List<Fault> {
  var found = List<Fault>()
  if ants.is_empty() { found.push(:no_ants) }
  for plan in ants {
    name = plan.name
    if plan.nest is none { found.push(:no_nest(name)) }
    if plan.crumb is none {
      found.push(:no_crumb(name))
    } else if plan.crumb == plan.nest {
      found.push(:crumb_at_nest(name))
    }

    if not (1 <= plan.strength <= most_strength) { found.push(:strength(name)) }
    if not (0 <= plan.start <= latest_start) { found.push(:start(name)) }
  }

  found
}

// Where the least and the greatest are, if they differ by more than the room.
fn ends_beyond(room: Int, values: [Int]) -> (Int, Int)? {
  (least, greatest) = (try values.min(), try values.max())
  if greatest - least > room { (try values.find(least), try values.find(greatest)) } else { none }
}

// These two are the products of the lines from `origin` to the other knots.
fn dot(origin: Knot, one: Knot, other: Knot) -> Int {
  (one.x - origin.x) * (other.x - origin.x) + (one.y - origin.y) * (other.y - origin.y)
}

fn cross(origin: Knot, one: Knot, other: Knot) -> Int {
  (one.x - origin.x) * (other.y - origin.y) - (one.y - origin.y) * (other.x - origin.x)
}

// Whether a knot is too near to the side of a span. One that's too near to an end is too near to
// the knot there, which is a fault of its own.
fn is_near(knot: Knot, from: Knot, to: Knot) -> Bool {
  (length_squared, area) = (dot(from, to, to), cross(from, to, knot))
  0 < dot(from, to, knot) < length_squared and area * area < span_gap * span_gap * length_squared
}

// Whether one span's ends are on opposite sides of the other's line.
fn straddles(knots: [Knot], plan: SpanPlan, line: SpanPlan) -> Bool {
  (from, to) = (knots[line.from], knots[line.to])
  cross(from, to, knots[plan.from]) * cross(from, to, knots[plan.to]) < 0
}

// The knots that aren't in the web's largest piece.
fn unjoined(draft: Design) -> List<Int> {
  numbers = List.filled_by(draft.knots.size, knot => Int(knot))

  // Each piece is known by one of its knots.
  var pieces = numbers
  for plan in draft.spans {
    (kept, merged) = (pieces[plan.from], pieces[plan.to])
    pieces = pieces.map(piece => if piece == merged { kept } else { piece })
  }

  largest = pieces.min_by(piece => -pieces.count(other => other == piece))
  numbers.filter(knot => pieces[knot] != largest)
}
