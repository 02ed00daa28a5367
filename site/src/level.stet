// How a level is written down, and how it becomes a game. Knots are lettered from A, and a span is
// named by its two knots, as in "AB".
import ./ant { Errand, Name }
import ./game { Game, Move }
import ./point { Point }
import ./sharing { Stiffness }
import ./units { per_cm, ticks_per_second }
import ./web { Span, Web }

pub data Level {
  id: Text,  // Best times are saved under this.
  title: Text,
  brief: Text,
  knots: List<Point>,  // These are in centimeters, and each span starts as long as it looks.
  spans: List<(Text, Stiffness)>,
  clamps: Text,  // The spans that start clamped, as in "AB CD".
  arrows: Text,  // For each knot, the letter that its arrow starts by pointing to.
  winch: Size,   // This is in centimeters a second.
  errands: List<Errand>,
  par_seconds: Int,
  solution: List<Cue>,
}

// When this ant stands at the first knot of `leg`, point the arrow to the second, and have the
// clamps on these spans. With no spans, the clamps stay where they are.
pub data Cue { name: Name, leg: Text, clamps: Text = "" }

pub fn letter(knot: Int) -> Text { "{Char(u8(Int('A') + knot))}" }

pub fn span_name(span: Span) -> Text { letter(span.from) + letter(span.to) }

fn knot_of(letter: u8) -> Int { Int(letter) - Int('A') }

// `ends` is the ant's nest and then its crumb, as in "AD". The times are in seconds.
pub fn errand(name: Name, ends: Str, stamina: Int, sets_out: Size = 0) -> Errand {
  Errand {
    name,
    nest: knot_of(ends[0]),
    crumb: knot_of(ends[1]),
    sets_out: sets_out * ticks_per_second,
    stamina: stamina * ticks_per_second,
  }
}

fn span_between(spans: [Span], one: Int, other: Int) -> Int {
  spans.find_where(span => span.touches(one) and span.other_end(one) == other)
    else panic("no span joins those knots")
}

fn spans_named(spans: [Span], names: Str) -> List<Int> {
  names.words().list().map(name => span_between(spans, knot_of(name[0]), knot_of(name[1])))
}

fn Level.span(self, name: Str, stiffness: Stiffness) -> Span {
  (from, to) = (knot_of(name[0]), knot_of(name[1]))
  cm = (@knots[to] - @knots[from]).length().round().to_int() else panic("a knot is too far away")
  Span { from, to, stiffness, length: cm * per_cm }
}

pub fn Level.start(self) -> Game {
  // Fifty pulls make just the centimeters a second that the winch's label shows.
  claim result.tick == 0 and 50 * result.pull == 10_000 * @winch
  claim result.ants.map(walker => walker.errand) == @errands

  spans = @spans.map(((name, stiffness)) => @span(name, stiffness))
  clamps = spans_named(spans, @clamps)
  arrows = List.filled_by(@knots.size, knot => span_between(spans, knot, knot_of(@arrows[knot])))
  ropes = Web.of(spans, clamps, arrows) else panic("the level's web breaks a rule")
  Game(ropes, @errands, @winch * per_cm / ticks_per_second)
}

pub fn Level.is_within_par(self, ticks: Int) -> Bool { ticks <= @par_seconds * ticks_per_second }

// The moves that the level's solution makes at this moment.
pub fn Level.moves_due(self, now: Game) -> List<Move> {
  waiting = now.ants_at_knots()
  @solution
    .filter(cue => waiting.any(walker => cue.is_for(walker.errand.name, walker.knot())))
    .flat_map(cue => cue.moves(now.web))
}

fn Cue.is_for(self, name: Name, knot: Int) -> Bool { @name == name and knot_of(@leg[0]) == knot }

fn Cue.moves(self, ropes: Web) -> List<Move> {
  knot = knot_of(@leg[0])
  var moves: List<Move> = [:arrow(knot, span_between(ropes.spans, knot, knot_of(@leg[1])))]

  wanted = spans_named(ropes.spans, @clamps)
  var unheld = wanted.filter(span => not ropes.is_clamped(span))
  for clamp, held in ropes.clamps {
    if wanted.has(held) { continue }
    if unheld.pop() is some(span) { moves.push(:clamp(clamp, span)) }
  }

  moves
}
