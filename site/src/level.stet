// A web to play, and how the eight are written down. Knots are lettered from A, and a span is named
// by its two knots, as in "AB".
import ./ant { Name }
import ./design { AntPlan, Design, Knot, SpanPlan }
import ./game { Game, Move }
import ./replay { TimedMove }
import ./sharing { Stiffness }
import ./units { ticks_per_second }

pub data Level {
  id: Text = "",  // The best times on the eight are saved under this.
  title: Text,
  brief: Text,
  design: Design,
  par_seconds: Int?,  // A web of the player's own has none until it's been won.
  solution: Solution,
}

// What Show me does.
pub type Solution = cues(List<Cue>) | replay(List<TimedMove>)

// A design, in a form that's easy to write by hand.
pub data Sketch {
  knots: List<(Int, Int)>,
  spans: List<(Text, Stiffness)>,
  clamps: Text,  // The spans that start clamped, as in "AB CD".
  arrows: Text,  // For each knot, the letter that its arrow starts by pointing to.
  winch: Int,
  ants: List<AntPlan>,
}

// When this ant stands at the first knot of `leg`, point the arrow to the second, and have the
// clamps on these spans. With no spans, the clamps stay where they are.
pub data Cue { name: Name, leg: Text, clamps: Text = "" }

fn knot_of(letter: u8) -> Int { Int(letter) - Int('A') }

// `ends` is the ant's nest and then its crumb, as in "AD". The times are in seconds.
pub fn ant_plan(name: Name, ends: Str, strength: Int, start: Int = 0) -> AntPlan {
  AntPlan { name, nest: knot_of(ends[0]), crumb: knot_of(ends[1]), strength, start }
}

fn span_between(spans: [SpanPlan], one: Int, other: Int) -> Int {
  spans.find_where(span => span.joins(one, other)) else panic("no span joins those knots")
}

fn spans_named(spans: [SpanPlan], names: Str) -> List<Int> {
  names.words().list().map(name => span_between(spans, knot_of(name[0]), knot_of(name[1])))
}

pub fn Sketch.design(self) -> Design {
  spans = @spans.map(((name, stiffness)) => SpanPlan {
    from: knot_of(name[0]),
    to: knot_of(name[1]),
    stiffness,
  })

  knots = List.filled_by(@knots.size, knot => Knot {
    x: @knots[knot].0,
    y: @knots[knot].1,
    arrow: span_between(spans, knot, knot_of(@arrows[knot])),
  })

  Design { knots, spans, clamps: spans_named(spans, @clamps), winch: @winch, ants: @ants }
}

pub fn Level.start(self) -> Game { @design.start() }

pub fn Level.is_within_par(self, ticks: Int) -> Bool {
  @par_seconds is some(par) and ticks <= par * ticks_per_second
}

// The moves that the level's solution makes at this moment.
pub fn Level.moves_due(self, now: Game) -> List<Move> {
  match @solution {
    :replay(moves) => replay.due(moves, now.tick)
    :cues(cues) => {
      waiting = now.ants_at_knots()
      cues
        .filter(cue => waiting.any(walker => cue.is_for(walker.errand.name, walker.knot())))
        .flat_map(cue => cue.moves(@design.spans, now.web.clamps))
    }
  }
}

fn Cue.is_for(self, name: Name, knot: Int) -> Bool { @name == name and knot_of(@leg[0]) == knot }

fn Cue.moves(self, spans: [SpanPlan], clamps: [Int]) -> List<Move> {
  knot = knot_of(@leg[0])
  var moves: List<Move> = [:arrow(knot, span_between(spans, knot, knot_of(@leg[1])))]

  wanted = spans_named(spans, @clamps)
  var unheld = wanted.filter(span => not clamps.has(span))
  for clamp, held in clamps {
    if wanted.has(held) { continue }
    if unheld.pop() is some(span) { moves.push(:clamp(clamp, span)) }
  }

  moves
}
