// Webs that several tests use.
import random
import ./ant { Name }
import ./attempt { Attempt }
import ./design { AntPlan, Design }
import ./edits { Edit }
import ./game { Move }
import ./level { Sketch, ant_plan }
import ./limits
import ./own_web { OwnWeb }
import ./sharing { Stiffness }

pub const corner: Design = Sketch {
  knots: [(0, 0), (40, 0), (40, 30)],
  spans: [("AB", :firm), ("BC", :soft), ("AC", :stiff)],
  clamps: "AC",
  arrows: "BCB",
  winch: 18,
  ants: [ant_plan(:pip, "AC", strength: 40)],
}.design()

// Its clamped span AB is soon drawn as short as a span can be.
pub const kite: Design = Sketch {
  knots: [(0, 0), (0, 20), (30, 10), (80, 10)],
  spans: [("AB", :firm), ("AC", :firm), ("BC", :firm), ("CD", :firm)],
  clamps: "AB",
  arrows: "BADC",
  winch: 20,
  ants: [ant_plan(:pip, "CD", strength: 30)],
}.design()

pub const largest: Design = Sketch {
  knots: [(0, 0), (26, 0), (53, 0), (80, 0), (0, 50), (26, 50), (53, 50), (80, 50)],
  spans: "AB BC CD EF FG GH AE BF CG DH AF CH".words().list().map(name => (Text(name), :firm)),
  clamps: "",
  arrows: "BABCAEFG",
  winch: 100,
  ants: Name.all.map(name => ant_plan(name, "AH", strength: 120, start: 30)),
}.design()

// A web whose maker has won it, by making these moves at the start.
pub fn won_web(title: Str, laid_out: Design, moves: [Move]) -> OwnWeb {
  var made = OwnWeb(title, laid_out)
  var played = Attempt(made.level())
  for move in moves { expect played.make(move) }
  while not played.timeline.now.is_over() { played.step() }
  made.note_win(laid_out, played.win() else panic("those moves don't win"))
  made
}

// Corner, won in 39.5 s by pressing BC at the start.
pub fn won_corner() -> OwnWeb { won_web("Corner", corner, [:clamp(0, 1)]) }

// An edit of any kind, which is as likely as not to break a limit.
pub fn random_edit(edit rng: random.Rng, before: Design) -> Edit {
  (knots, spans, ants) = (before.knots.size, before.spans.size, before.ants.size)
  (x, y) = (rng.below(86) - 3, rng.below(56) - 3)
  (knot, other) = (rng.below(max(knots, 1)), rng.below(max(knots, 1)))
  (span, which) = (rng.below(max(spans, 1)), rng.below(max(ants, 1)))
  unused = Name.all.first_where(name => not before.ants.any(it => it.name == name))
  match rng.below(16) {
    0 | 1 if knots < 10 => :add_knot(x, y)
    2 | 3 if knots > 0 => :move_knot(knot, x, y)
    4 if knots > 0 => :remove_knot(knot)
    5 if spans > 0 => :point_arrow(before.spans[span].to, span)
    6 | 7 | 8 if knot != other => :join(knot, other)
    9 if spans > 0 => :cut(span)
    10 if spans > 0 => :set_rubber(span, Stiffness.all[rng.below(3)])
    11 if spans > 0 => :set_clamp(span, rng.below(3) > 0)
    12 if unused is some(name) => :add_ant(name)
    13 if ants > 0 and knots > 0 => :change_ant(which, AntPlan {
      name: before.ants[which].name,
      nest: knot,
      crumb: other,
      strength: rng.below(123),
      start: rng.below(34) - 1,
    })
    14 if ants > 0 => :remove_ant(which)
    else => :set_winch(rng.below(103))
  }
}

// A playable web, which is likely to be tight and to have several ants at one knot.
pub fn random_web(edit rng: random.Rng) -> Design {
  var made = edits.edited(edits.single_rope, :move_knot(1, 20 + rng.below(10), rng.below(20)))
  for _ in 0..rng.below(300) {
    (knot, other) = (rng.below(made.knots.size), rng.below(made.knots.size + 1))
    var next = made
    if other == made.knots.size {
      reach = if rng.below(4) == 0 { 80 } else { 24 }
      x = made.knots[knot].x + rng.below(2 * reach + 1) - reach
      next = edits.edited(next, :add_knot(x, made.knots[knot].y + rng.below(49) - 24))
    }

    if knot != other { next = edits.edited(next, :join(knot, other)) }
    if limits.design_faults(next).is_empty() { made = next }
  }

  (free, clamped_share) = (rng.below(made.spans.size), rng.below(4))
  for span in 0..made.spans.size {
    made.spans[span].stiffness = Stiffness.all[rng.below(3)]
    if span != free and rng.below(3) < clamped_share { made.clamps.push(span) }
  }

  (count, favorite) = (made.knots.size, rng.below(made.knots.size))
  made.winch = 1 + rng.below(100)
  made.ants = Name.all[..min(4, 1 + rng.below(6))].map(name => {
    other = (favorite + 1 + rng.below(count - 1)) % count
    (nest, crumb) = if rng.below(2) == 0 { (favorite, other) } else { (other, favorite) }
    AntPlan { name, nest, crumb, strength: 1 + rng.below(120), start: max(0, rng.below(45) - 14) }
  })

  made
}
