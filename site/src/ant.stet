// An ant, and how it walks. Its place on a span is kept as the fraction that it has covered, so a
// stretch carries it along without anything here having to change.
import ./units
import ./web { Length, Web }

// The fraction of a span that stands for all of it.
pub const whole = 1_000_000_000

pub const cm_per_second = 5

// How far an ant's legs take it in one tick.
pub const stride = cm_per_second * units.per_cm / units.ticks_per_second

pub type Fraction = Int where 0 <= it <= whole
pub type Stamina = Int where it > 0

pub table Name | label: Str | color: Literal {
  pip          | "Pip"      | "#2563c9"
  moss         | "Moss"     | "#1d8348"
  rue          | "Rue"      | "#9139c4"
  tam          | "Tam"      | "#cf2f5a"
}

// The ant leaves its nest at the tick `sets_out`, and can then walk for `stamina` ticks.
pub data Errand { name: Name, nest: Int, crumb: Int, sets_out: Size, stamina: Stamina }

pub fn Errand.deadline(self) -> Int { @sets_out + @stamina }

// One span of a route, and the knot that it leads to.
pub data Leg { span: Int, to: Int }

pub type Fate = hungry | fed | gave_up

pub type Ant {
  pub readonly errand: Errand,
  pub readonly legs: List<Leg> = [],       // Its route so far, ending with the span that it's on.
  pub readonly covered: Fraction = whole,  // This is `whole` whenever it stands on a knot.
  pub readonly fate: Fate = :hungry,
}
  claim @fate != :fed or (@is_on_knot() and @knot() == @errand.crumb)

pub fn Ant.new(errand: Errand) -> Ant { Ant { errand } }

pub fn Ant.is_on_knot(self) -> Bool { @covered == whole }

pub fn Ant.fraction(self) -> F64 { F64(@covered) / F64(whole) }

// The knot that the ant stands on, or else the one that it's heading for.
pub fn Ant.knot(self) -> Int { @legs.last()?.to else @errand.nest }

pub fn Ant.is_walking(self, tick: Int) -> Bool { @fate == :hungry and tick >= @errand.sets_out }

// The leg that an ant takes from a knot.
pub fn leg_from(knot: Int, web: Web) -> Leg {
  claim result.span == web.arrows[knot]
  claim {
    taken = web.spans[result.span]
    (taken.from, taken.to) == (knot, result.to) or (taken.to, taken.from) == (knot, result.to)
  }

  span = web.arrows[knot]
  Leg { span, to: web.spans[span].other_end(knot) }
}

// The fraction of a span that one stride covers. It's rounded up, so that an ant always gains
// something, however long the span has become.
fn gain(length: Length) -> Int {
  claim result > 0
  claim (result - 1) * length < stride * whole <= result * length

  (stride * whole - 1) / length + 1
}

// Whether all that's happened to an ant is one stride of its own, along the span that it was on or
// the one that its knot's arrow points to.
pub spec fn has_taken_a_stride(before: Ant, after: Ant, web: Web) -> Bool {
  is_leaving = before.covered == whole
  knot = before.legs.last()?.to else before.errand.nest
  if is_leaving and not (0 <= knot < web.arrows.size) { return false }
  legs = if is_leaving { before.legs + [leg_from(knot, web)] } else { before.legs }
  start = if is_leaving { 0 } else { before.covered }
  leg = legs.last() else return false
  span = web.spans.get(leg.span) else return false

  after.errand == before.errand
    and after.legs == legs
    and after.covered == min(whole, start + gain(span.length))
}

// All that happens to an ant in the tick that begins at `tick`. It's fed if its stride ends on its
// crumb's knot, and otherwise gives up if that was the last stride that it had the strength for.
pub spec fn has_played_a_tick(before: Ant, after: Ant, web: Web, tick: Int) -> Bool {
  errand = before.errand
  if before.fate != :hungry or tick < errand.sets_out { return after == before }

  is_at_crumb = after.covered == whole and after.legs.last()?.to == errand.crumb
  is_spent = tick + 1 - errand.sets_out >= errand.stamina
  has_taken_a_stride(before, after, web)
    and after.fate == if is_at_crumb { :fed } else if is_spent { :gave_up } else { :hungry }
}

// Plays the tick that begins at `tick`.
pub fn Ant.walk(edit self, web: Web, tick: Int) {
  claim has_played_a_tick(old self, self, web, tick)

  // It never slips back along its span, or gets stuck there.
  claim if old @is_walking(tick) and not old @is_on_knot() { @covered > old @covered }

  if not @is_walking(tick) { return }
  if @is_on_knot() {
    @legs.push(leg_from(@knot(), web))
    @covered = 0
  }

  leg = @legs.last() else panic("an ant that's between knots has no leg")
  @covered = min(whole, @covered + gain(web.spans[leg.span].length))
  if @is_on_knot() and leg.to == @errand.crumb {
    @fate = :fed
  } else if tick + 1 >= @errand.deadline() {
    @fate = :gave_up
  }
}
