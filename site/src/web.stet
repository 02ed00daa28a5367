// The web: spans of rubber between knots, the clamps on the spans, and an arrow at each knot.
// Knots, spans and clamps are all known by their numbers, which start at 0.
import ./sharing { Stiffness }

pub type Length = Int where it > 0

pub data Span { from: Int, to: Int, stiffness: Stiffness, length: Length }

pub fn Span.touches(self, knot: Int) -> Bool { @from == knot or @to == knot }

pub fn Span.other_end(self, knot: Int) -> Int {
  if @from == knot { @to } else { @from }
}

pub type Web {
  pub readonly spans: List<Span>,
  pub readonly clamps: List<Int>,  // For each clamp, the span that it holds.
  pub readonly arrows: List<Int>,  // For each knot, the span that ants leave it by.
}
  claim are_on_separate_spans(@clamps, @spans.size)
  claim leaves_a_span_free(@clamps, @spans.size)
  claim are_along_spans(@arrows, @spans)

fn are_on_separate_spans(clamps: [Int], span_count: Int) -> Bool {
  clamps.all(span => 0 <= span < span_count) and every i in 0..clamps.size {
    every j in 0..i { clamps[i] != clamps[j] }
  }
}

fn leaves_a_span_free(clamps: [Int], span_count: Int) -> Bool {
  any span in 0..span_count { not clamps.has(span) }
}

fn are_along_spans(arrows: [Int], spans: [Span]) -> Bool {
  every knot, span in arrows { 0 <= span < spans.size and spans[span].touches(knot) }
}

// Returns none for a web that would break a rule, such as one with a clamp on every span.
pub fn Web.of(take spans: List<Span>, take clamps: List<Int>, take arrows: List<Int>) -> Web? {
  claim (result is not none)
    == (are_on_separate_spans(clamps, spans.size)
      and leaves_a_span_free(clamps, spans.size)
      and are_along_spans(arrows, spans))
  claim if result is some(made) {
    made.spans == spans and made.clamps == clamps and made.arrows == arrows
  }

  if not are_on_separate_spans(clamps, spans.size) { return none }
  if not leaves_a_span_free(clamps, spans.size) { return none }
  if not are_along_spans(arrows, spans) { return none }
  Web { spans, clamps, arrows }
}

pub fn Web.is_clamped(self, span: Int) -> Bool { @clamps.has(span) }

// How readily each span stretches, with the clamps where they are now.
fn Web.gives(self) -> List<Size> {
  claim result.size == @spans.size and result.sum() > 0
  claim every i, span in @spans {
    result[i] == if @clamps.has(i) { 0 } else { span.stiffness.give }
  }

  gives_of(@spans, @clamps)
}

fn gives_of(spans: [Span], clamps: [Int]) -> List<Size> {
  List.filled_by(spans.size, i => if clamps.has(i) { 0 } else { spans[i].stiffness.give })
}

// How much of a pull each span would take.
pub fn Web.shares(self, pull: Size) -> List<Int> { sharing.share(pull, @gives()) }

// The same, with none for a clamped span. It takes a web's parts, since a draft may not make a Web,
// but one of the spans has to be free.
pub fn growths(spans: [Span], clamps: [Int], pull: Size) -> List<Int?> {
  shares = sharing.share(pull, gives_of(spans, clamps))
  List.filled_by(spans.size, i => if clamps.has(i) { none } else { some(shares[i]) })
}

pub spec fn Web.total_length(self) -> Int { @spans.sum(span => span.length) }

// Whether `after` is `before` with a pull shared among its unclamped spans, and nothing else.
pub spec fn is_stretched(before: Web, after: Web, pull: Int) -> Bool {
  after.total_length() == before.total_length() + pull
    and after.clamps == before.clamps
    and after.arrows == before.arrows
    and after.spans.size == before.spans.size
    and every i, span in before.spans {
      growth = after.spans[i].length - span.length
      after.spans[i] == Span { ..span, length: after.spans[i].length }
        and growth == before.shares(pull)[i]
        and growth >= 0
        and if before.clamps.has(i) {
          growth == 0
        } else {
          sharing.is_fair(growth, pull, span.stiffness.give, before.gives().sum())
        }
    }
}

pub fn Web.stretch(edit self, pull: Size) {
  claim is_stretched(old self, self, pull)

  shares = @shares(pull)
  for i, growth in shares { @spans[i].length += growth }
}

// A clamp can only go to a free span. Returns false, and changes nothing, for any other.
pub fn Web.move_clamp(edit self, clamp: Int, span: Int) -> Bool {
  claim result
    == (0 <= clamp < @clamps.size and 0 <= span < @spans.size and not old @clamps.has(span))
  claim if result { @clamps[clamp] == span } else { identical(self, old self) }
  claim @clamps.size == old @clamps.size
  claim every other, held in old @clamps { other == clamp or @clamps[other] == held }
  claim @spans == old @spans and @arrows == old @arrows

  if not (0 <= clamp < @clamps.size and 0 <= span < @spans.size) { return false }
  if @is_clamped(span) { return false }
  spec released = @clamps[clamp]
  @clamps[clamp] = span
  prove not @clamps.has(released)  // So there's still a free span.
  true
}

// An arrow can only point along one of its knot's own spans. Returns false for any other.
pub fn Web.point_arrow(edit self, knot: Int, span: Int) -> Bool {
  claim result
    == (0 <= knot < @arrows.size and 0 <= span < @spans.size and @spans[span].touches(knot))
  claim if result { @arrows[knot] == span } else { identical(self, old self) }
  claim @arrows.size == old @arrows.size
  claim every other, exit in old @arrows { other == knot or @arrows[other] == exit }
  claim @spans == old @spans and @clamps == old @clamps

  if not (0 <= knot < @arrows.size and 0 <= span < @spans.size) { return false }
  if not @spans[span].touches(knot) { return false }
  @arrows[knot] = span
  true
}
