// The changes that a maker can make to a design. Any of them may leave a draft.
import ./ant { Name }
import ./design { AntPlan, Coordinate, Design, Knot, SpanPlan }
import ./level { Sketch, ant_plan }
import ./sharing { Stiffness }

pub type Edit =
  | add_knot(x: Coordinate, y: Coordinate)
  | move_knot(knot: Int, x: Coordinate, y: Coordinate)
  | remove_knot(knot: Int)
  | point_arrow(knot: Int, span: Int)
  | join(from: Int, to: Int)
  | cut(span: Int)
  | set_rubber(span: Int, stiffness: Stiffness)
  | set_clamp(span: Int, is_clamped: Bool)
  | set_winch(cm_per_second: Int)
  | add_ant(name: Name)
  | change_ant(which: Int, plan: AntPlan)
  | remove_ant(which: Int)

// What a new web starts as.
pub const single_rope = Sketch {
  knots: [(0, 0), (40, 0)],
  spans: [("AB", :firm)],
  clamps: "",
  arrows: "BA",
  winch: 5,
  ants: [ant_plan(:pip, "AB", strength: 30)],
}.design()

pub fn edited(before: Design, change: Edit) -> Design {
  // The parts only have to hang together again at the end.
  var knots = before.knots, spans = before.spans, clamps = before.clamps
  var winch = before.winch, ants = before.ants
  match change {
    :add_knot(x, y) => knots.push(Knot { x, y })
    :move_knot(knot, x, y) => knots[knot] = Knot { ..knots[knot], x, y }
    :remove_knot(knot) => return without_knot(before, knot)
    :point_arrow(knot, span) => knots[knot].arrow = span
    :join(from, to) => {
      for end in [from, to] { knots[end].arrow = knots[end].arrow else spans.size }
      spans.push(SpanPlan { from, to, stiffness: :firm })
    }
    :cut(span) => return without_span(before, span)
    :set_rubber(span, stiffness) => spans[span].stiffness = stiffness
    :set_clamp(span, true) => if not clamps.has(span) { clamps.push(span) }
    :set_clamp(span, false) => clamps.retain(held => held != span)
    :set_winch(cm_per_second) => winch = cm_per_second
    :add_ant(name) => ants.push(AntPlan {
      name,
      nest: if knots.size > 0 { 0 } else { none },
      crumb: if knots.size > 1 { knots.size - 1 } else { none },
      strength: 30,
      start: 0,
    })
    :change_ant(which, plan) => ants[which] = plan
    :remove_ant(which) => _ = ants.remove(which)
  }

  Design { knots, spans, clamps, winch, ants }
}

// The number that a knot or a span has once another has been removed, or none if it's that one.
fn renumbered(number: Int?, removed: Int) -> Int? {
  was = try number
  if was == removed { return none }
  if was > removed { was - 1 } else { was }
}

// An arrow that pointed along the span turns to the first that its knot has left.
fn without_span(take before: Design, span: Int) -> Design {
  spans = before.spans[..span] + before.spans[span + 1..]
  knots = List.filled_by(before.knots.size, knot => {
    kept = renumbered(before.knots[knot].arrow, span)
    arrow = if kept is none { spans.find_where(it => it.touches(knot)) } else { kept }
    Knot { ..before.knots[knot], arrow }
  })

  Design { ..before, knots, spans, clamps: before.clamps.filter_map(it => renumbered(it, span)) }
}

// The knots after it each move up a letter.
fn without_knot(before: Design, knot: Int) -> Design {
  var bare = before
  while bare.spans.find_where(it => it.touches(knot)) is some(span) {
    bare = without_span(bare, span)
  }

  Design {
    ..bare,
    knots: bare.knots[..knot] + bare.knots[knot + 1..],
    spans: bare.spans.map(plan => SpanPlan {
      ..plan,
      from: renumbered(plan.from, knot) else panic("a span outlasted its knot"),
      to: renumbered(plan.to, knot) else panic("a span outlasted its knot"),
    }),
    ants: bare.ants.map(plan => AntPlan {
      ..plan,
      nest: renumbered(plan.nest, knot),
      crumb: renumbered(plan.crumb, knot),
    }),
  }
}
