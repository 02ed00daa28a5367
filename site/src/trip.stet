// One ant's trip, measured along its route as if that were laid out straight from the nest.
import ./ant { Ant, Leg, Name }
import ./design { letter_count }
import ./game { Game }
import ./timeline { ticks_between_frames }
import ./units
import ./web { Web }

// How far from the nest the ant is, and the far end of each leg, this many ticks after it set out.
pub data Sample { ticks: Int, ant: Int, knots: List<Int> } where knots.size > 0

// An ant that fell short would have arrived after walking for `seconds_needed` in all. One that's
// lost was following arrows that never lead to its crumb.
pub type Ending = arrived | fell_short(seconds_needed: F64) | lost

pub data Trip {
  name: Name,
  stops: List<Int>,  // The knots on the route, starting with the nest.
  samples: List<Sample>,
  ending: Ending,
} where is_chartable(stops, samples)

// Trips are saved, so one that's read back may have been written by hand.
fn is_chartable(stops: [Int], samples: [Sample]) -> Bool {
  samples.size >= 2
    and samples.all(sample => sample.knots.size + 1 == stops.size)
    and stops.all(knot => 0 <= knot < letter_count)
}

// How far the ant is from the end of its route.
pub fn Sample.gap(self) -> Int { @end() - @ant }

pub fn Sample.end(self) -> Int { @knots[@knots.size - 1] }

pub fn Trip.last(self) -> Sample { @samples[@samples.size - 1] }

pub fn Trip.ticks(self) -> Int { @last().ticks }

pub fn Trip.first_gap(self) -> Int { @samples[0].gap() }

pub fn Trip.widest(self) -> Sample { @samples.max_by(sample => sample.gap()) else @samples[0] }

// How far the ant's own legs took it. The stretch behind it did the rest.
pub fn Trip.walked(self) -> Int { min(@ticks() * ant.stride, @last().ant) }

pub fn Trip.carried(self) -> Int { @last().ant - @walked() }

// Whether the ant arrived even though the gap to its crumb grew by half or more on the way.
pub fn Trip.beat_the_odds(self) -> Bool {
  claim result
    == (@ending == :arrived
      and any sample in @samples { 2 * sample.gap() >= 3 * @samples[0].gap() })

  @ending == :arrived and 2 * @widest().gap() >= 3 * @first_gap()
}

// `frames` has to cover a whole game, as a timeline's do.
pub fn Trip.new(frames: [Game], which: Int) -> Trip {
  ended_at = frames.find_where(frame => frame.ants[which].fate != :hungry)
    else panic("the ant is still walking in the last frame")
  end = frames[ended_at]
  walker = end.ants[which]

  // The frame at the end has any moves that were made after the ant's last stride. Every move has a
  // frame, so the one before it has the clamps and arrows as the ant left them.
  as_left = frames[ended_at - 1].web
  onward = legs_onward(walker, as_left)
  route = walker.legs + (onward else [])

  Trip {
    name: walker.errand.name,
    stops: [walker.errand.nest] + route.map(leg => leg.to),
    samples: samples_of(frames[..ended_at + 1], which, route),
    ending: if walker.fate == :fed {
      :arrived
    } else if onward is some(legs) {
      extra = seconds_to_finish(walker, legs, end.web, as_left.shares(end.pull))
      :fell_short(units.in_seconds(walker.errand.stamina) + extra)
    } else {
      :lost
    },
  }
}

// The legs by which the arrows lead on to the crumb, or none if they go round in circles.
fn legs_onward(walker: Ant, web: Web) -> List<Leg>? {
  var legs = List<Leg>(), knot = walker.knot()
  while knot != walker.errand.crumb {
    if legs.size == web.arrows.size { return none }
    leg = ant.leg_from(knot, web)
    legs.push(leg)
    knot = leg.to
  }

  legs
}

// There are frames for every move and for the other ants too. Those that make no difference to this
// ant are left out, so that the same trip always has the same samples, and is seen to be a repeat.
fn samples_of(frames: [Game], which: Int, route: [Leg]) -> List<Sample> {
  var samples = List<Sample>()
  for at, frame in frames {
    walker = frame.ants[which]
    if frame.tick < walker.errand.sets_out { continue }
    is_wanted = frame.tick % ticks_between_frames == 0
      or walker.is_on_knot()
      or walker.fate != :hungry
      or growth_along(route, frame) != growth_along(route, frames[at - 1])
    if is_wanted { samples.push(measure(walker, route, frame)) }
  }

  samples
}

fn growth_along(route: [Leg], now: Game) -> List<Int> {
  shares = now.web.shares(now.pull)
  route.map(leg => shares[leg.span])
}

fn measure(walker: Ant, route: [Leg], now: Game) -> Sample {
  var knots = List<Int>(), distance = 0, reached = 0
  for i, leg in route {
    length = now.web.spans[leg.span].length
    if i == walker.legs.size - 1 { reached = distance + length * walker.covered / ant.whole }
    distance += length
    knots.push(distance)
  }

  Sample { ticks: now.tick - walker.errand.sets_out, ant: reached, knots }
}

// How much longer a tireless ant would need, if no clamp were moved again. This can be days, so it
// comes from the formula for a rope that grows steadily, and not from playing it out.
fn seconds_to_finish(walker: Ant, onward: [Leg], web: Web, shares: [Int]) -> F64 {
  current = walker.legs.last() else panic("an ant gave up without taking a stride")
  speed = F64(ant.cm_per_second)

  var seconds = 0.0
  for i, leg in [current] + onward {
    left = if i == 0 { 1.0 - walker.fraction() } else { 1.0 }
    growth = units.in_cm(shares[leg.span] * units.ticks_per_second)
    length = units.in_cm(web.spans[leg.span].length) + growth * seconds
    seconds += if growth == 0.0 {
      length * left / speed
    } else {
      length / growth * (growth * left / speed).expm1()
    }
  }

  seconds
}
