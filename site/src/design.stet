// A web as its maker lays it out, before any game. It may be a draft that breaks the limits, but
// its parts always refer to each other soundly. Knots and spans are known by their numbers, from 0.
import ./ant { Errand, Name }
import ./game { Game }
import ./point { Point }
import ./sharing { Stiffness }
import ./units { per_cm, ticks_per_second }
import ./web { Span, Web }

// Knots are lettered from A to Z, and the workshop joins no pair of them twice.
pub const letter_count = 26
const pair_count = letter_count * (letter_count - 1) / 2

// In centimeters. This is far more room than a web may take, and keeps the geometry's sums exact.
pub const farthest = 9999

pub type Coordinate = Int where -farthest <= it <= farthest

// `arrow` is the span that ants leave by. It's none just when the knot has no spans.
pub data Knot { x: Coordinate, y: Coordinate, arrow: Int? = none }

// A game makes a Span of this, by giving it a length.
pub data SpanPlan { from: Int, to: Int, stiffness: Stiffness }

// A game makes an Errand of this. Its times are in seconds, where an Errand's are in ticks. A nest
// or a crumb is none once its knot has been removed.
pub data AntPlan { name: Name, nest: Int?, crumb: Int?, strength: Int, start: Int }

pub data Design {
  knots: List<Knot>,
  spans: List<SpanPlan>,
  clamps: List<Int>,  // For each clamp, the span that it starts on.
  winch: Int,         // This is in centimeters a second.
  ants: List<AntPlan>,
} where hangs_together(knots, spans, clamps, ants)

// Designs are saved and sent, so one that's read back may have been written by hand.
fn hangs_together(knots: [Knot], spans: [SpanPlan], clamps: [Int], ants: [AntPlan]) -> Bool {
  knots.size <= letter_count
    and spans.size <= pair_count
    and spans.all(it => 0 <= it.from < knots.size and 0 <= it.to < knots.size and it.from != it.to)
    and every number, knot in knots { is_arrow_of(number, knot.arrow, spans) }
    and every i, span in clamps { 0 <= span < spans.size and not clamps[..i].has(span) }
    and every i, plan in ants {
      not ants[..i].any(other => other.name == plan.name)
        and [plan.nest, plan.crumb].all(end => end is not some(knot) or 0 <= knot < knots.size)
    }
}

fn is_arrow_of(knot: Int, arrow: Int?, spans: [SpanPlan]) -> Bool {
  span = arrow else return not spans.any(it => it.touches(knot))
  0 <= span < spans.size and spans[span].touches(knot)
}

pub fn letter(knot: Int) -> Text { "{Char(u8(Int('A') + knot))}" }

pub fn Knot.place(self) -> Point { Point { x: F64(@x), y: F64(@y) } }

pub fn SpanPlan.touches(self, knot: Int) -> Bool { @from == knot or @to == knot }

pub fn SpanPlan.joins(self, one: Int, other: Int) -> Bool {
  (@from, @to) == (one, other) or (@from, @to) == (other, one)
}

pub fn SpanPlan.name(self) -> Text { letter(@from) + letter(@to) }

// Where the knots are before any stretching, in centimeters.
pub fn Design.homes(self) -> List<Point> { @knots.map(knot => knot.place()) }

// A span starts as long as the distance between its knots, to the nearest centimeter.
pub fn Design.cm(self, plan: SpanPlan) -> Int {
  (@knots[plan.to].place() - @knots[plan.from].place()).length().round().to_int()
    else panic("a knot is too far away")
}

// The spans before any stretching. A draft's two knots may share a place, and are then taken to be
// a micrometer apart.
pub fn Design.unstretched_spans(self) -> List<Span> {
  @spans.map(plan => Span {
    from: plan.from,
    to: plan.to,
    stiffness: plan.stiffness,
    length: max(@cm(plan) * per_cm, 1),
  })
}

// A draft's winch can be any number, but one that's faster than this is out of all reason.
const fastest_winch_to_share = 9999

// Each span's share of the first pull. It's none for a clamped span, and for every span of a draft
// whose pull can't be shared.
pub fn Design.growths(self) -> List<Int?> {
  can_share = @clamps.size < @spans.size and 0 <= @winch <= fastest_winch_to_share
  if not can_share { return List.filled(@spans.size, none) }
  web.growths(@unstretched_spans(), @clamps, @pull())
}

fn Design.pull(self) -> Size { @winch * per_cm / ticks_per_second }

fn AntPlan.errand(self) -> Errand {
  Errand {
    name: @name,
    nest: @nest else panic("the ant has no nest"),
    crumb: @crumb else panic("the ant has no crumb"),
    sets_out: @start * ticks_per_second,
    stamina: @strength * ticks_per_second,
  }
}

// A draft has no start, and this may panic for one.
pub fn Design.start(self) -> Game {
  // Fifty pulls make just the centimeters a second that the winch's label shows.
  claim result.tick == 0 and 50 * result.pull == 10_000 * @winch
  claim result.web.clamps == @clamps
  claim result.web.arrows.size == @knots.size
    and every i, knot in @knots { knot.arrow == result.web.arrows[i] }
  claim result.web.spans.size == @spans.size and every i, plan in @spans {
    span = result.web.spans[i]
    (span.from, span.to, span.stiffness) == (plan.from, plan.to, plan.stiffness)
  }

  claim result.ants.size == @ants.size and every i, plan in @ants {
    errand = result.ants[i].errand
    (errand.name, some(errand.nest), some(errand.crumb)) == (plan.name, plan.nest, plan.crumb)
      and (errand.sets_out, errand.stamina) == (50 * plan.start, 50 * plan.strength)
  }

  arrows = @knots.map(knot => knot.arrow else panic("a knot has no spans"))
  unstretched = Web.of(@unstretched_spans(), @clamps, arrows) else panic("the web breaks a rule")
  Game(unstretched, @ants.map(plan => plan.errand()), @pull())
}
