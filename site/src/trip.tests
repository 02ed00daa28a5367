import json
import random
import ./attempt { Attempt }
import ./game { Move }
import ./level { Level }
import ./levels
import ./logbook { Logbook }
import ./samples { random_web }
import ./timeline { Timeline }
import ./units { in_cm, in_seconds }

fn trip_after(chosen: Level, moves: [Move], which: Int = 0) -> Trip {
  var start = chosen.start()
  for move in moves { expect start.make(move) }
  Trip(Timeline(start).frames, which)
}

// With 20 cm growing by 15 a second, the trip takes (20 / 15) * (e^3 - 1) seconds. The gap is
// widest when a third of the rope is left, and it's then 20 * e^2 / 3.
test "the old paradox has the textbook's figures" {
  paradox = trip_after(levels.all[1], [])
  expect paradox.stops == [0, 1] and paradox.beat_the_odds()
  expect in_seconds(paradox.ticks()).is_near(25.45, 0.2)
  expect in_cm(paradox.first_gap()) == 20.0
  expect in_cm(paradox.widest().gap()).is_near(49.26, 0.5)
  expect paradox.last().gap() == 0
  expect in_cm(paradox.walked()).is_near(127.2, 1.0)
  expect in_cm(paradox.carried()).is_near(274.5, 2.5)
}

test "a trip that was never in doubt didn't beat the odds" {
  easy = trip_after(levels.all[0], [:clamp(0, 1)])
  expect easy.ending == :arrived and not easy.beat_the_odds()
}

test "the time that an ant would have needed is what a tireless one takes" {
  moves: List<Move> = [:clamp(0, each(0, 3, 4))]
  :fell_short(seconds) = trip_after(levels.all[0], moves).ending else panic("it didn't fall short")
  var tireless = levels.all[0]
  tireless.design.ants[0].strength = 400
  expect in_seconds(trip_after(tireless, moves).ticks()).is_near(seconds, seconds / 100.0)
}

test "an ant that falls short is measured against the rest of its route" {
  short = trip_after(levels.all[3], [])
  expect short.stops == [0, 1, 2, 3]
  expect short.samples[0].knots.map(in_cm) == [22.0, 44.0, 66.0]
  expect short.last().gap() > 0 and not short.beat_the_odds()
}

test "an ant whose arrows go round in circles is lost" {
  expect trip_after(levels.all[0], [:arrow(1, 0)]).ending == :lost
}

test "a trip's time runs from when its own ant set out" {
  late = trip_after(levels.all[4], [], which: 1)
  expect late.name == :moss and late.samples[0].ticks == 0 and late.samples[0].ant == 0
  expect in_seconds(late.ticks()) == 38.0
}

test "each trip ends at the very tick that its own ant does, on every web" {
  var tried = Attempt(levels.all[each(0..levels.all.size)], is_shown: each(false, true))
  var walked = List.filled(tried.timeline.now.ants.size, 0)
  while not tried.timeline.now.is_over() {
    for which, walker in tried.timeline.now.ants {
      if walker.is_walking(tried.timeline.now.tick) { walked[which] += 1 }
    }

    tried.step()
  }

  expect List.filled_by(walked.size, which => Trip(tried.timeline.frames, which).ticks()) == walked
}

type Small = Int where 0 <= it < 12

// The winch runs for a while, and then a clamp or an arrow is sent to a span.
data Play { ticks: u8, piece: Small, span: Small }
type Plays = List<Play> where it.size <= 6

fn Play.of_clamp(self, now: Game) -> Move {
  :clamp(@piece % max(now.web.clamps.size, 1), @span % now.web.spans.size)
}

fn Play.of_arrow(self, now: Game) -> Move {
  span = @span % now.web.spans.size
  :arrow(if @piece % 2 == 0 { now.web.spans[span].from } else { now.web.spans[span].to }, span)
}

fn run(edit played: Timeline, ticks: Int) {
  for _ in 0..ticks { played.step() }
}

test "moves that don't change an ant's walk don't change its trip" (web: Small, plays: Plays) {
  set_time_limit(120s)
  start = levels.all[web % levels.all.size].start()
  var fiddled = Timeline(start)
  for play in plays {
    run(edit fiddled, play.ticks)
    _ = fiddled.make(play.of_arrow(start))
    _ = fiddled.make(:choose(play.piece % 3))

    // A clamp that's put straight back changes nothing either.
    _ = fiddled.make(play.of_clamp(start))
    for clamp, span in start.web.clamps { _ = fiddled.make(:clamp(clamp, span)) }
  }

  left_alone = Timeline(start)
  for which in 0..start.ants.size {
    (one, other) = (Trip(left_alone.frames, which), Trip(fiddled.frames, which))
    expect one.stops != other.stops or one == other
  }
}

// How far an ant is from the last of these knots, worked out from one moment alone.
fn gap_along(stops: [Int], walker: Ant, now: Game) -> F64 {
  var cm = 0.0
  for leg in max(walker.legs.size, 1)..stops.size {
    span = now.web.spans.first_where(it => it.touches(stops[leg - 1]) and it.touches(stops[leg]))
      else panic("no span joins two of the stops")
    cm += in_cm(span.length) * if leg == walker.legs.size { 1.0 - walker.fraction() } else { 1.0 }
  }

  cm
}

test "a trip's widest gap is within a millimeter of every tick's" (web: Small, plays: Plays) {
  set_time_limit(120s)
  var played = Timeline(levels.all[web % levels.all.size].start()), moments = List<Game>()
  for play in plays {
    for _ in 0..play.ticks {
      moments.push(played.now)
      played.step()
    }

    _ = played.make(play.of_clamp(played.now))
  }

  while not played.now.is_over() {
    moments.push(played.now)
    played.step()
  }

  moments.push(played.now)
  for which, walker in played.now.ants {
    measured = Trip(played.frames, which)
    gaps = moments
      .filter(now => 0 <= now.tick - walker.errand.sets_out <= measured.ticks())
      .map(now => gap_along(measured.stops, now.ants[which], now))
    expect in_cm(measured.widest().gap()).is_near(gaps.max() else panic("it never set out"), 0.1)
  }
}

test "once an ant's trip has ended, no later move changes it" (web: Small, plays: Plays) {
  set_time_limit(120s)
  start = levels.all[web % levels.all.size].start()
  which = each(0..start.ants.size)
  var played = Timeline(start)
  while played.now.ants[which].fate == :hungry { played.step() }

  ended = Trip(played.frames, which)
  for play in plays {
    _ = played.make(play.of_clamp(start))
    _ = played.make(play.of_arrow(start))
    expect Trip(played.frames, which) == ended
    run(edit played, play.ticks)
  }
}

// Left alone, Pip is on BD when it gives up, at 30 s, and that's then 432 cm with 303 to go.
test "a move that's made just before an ant's last stride still counts" {
  var played = Timeline(levels.all[0].start())
  run(edit played, 1499)
  expect played.make(:clamp(0, 1))
  :fell_short(seconds) = Trip(played.frames, 0).ending else panic("it didn't fall short")
  expect seconds.is_near(30.0 + 303.0 / 5.0, 0.2)
}

test "on a web of any shape, every trip can be measured, saved and read back" (seed: u32) {
  var rng = random.new(seed)
  made = random_web(edit rng)
  frames = Timeline(made.start()).frames
  for which, plan in made.ants {
    measured = Trip(frames, which)
    expect measured.first_gap() > 0 and measured.ticks() <= 50 * plan.strength
    var book = Logbook {}
    book.add("Mine", measured, own_web: 1)
    expect json.decode<Logbook>(json.encode(book)) == book
    if measured.ending is :fell_short(seconds) { expect F64(plan.strength) <= seconds < 1e30 }
  }
}
