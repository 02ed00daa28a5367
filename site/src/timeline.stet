// A whole game: the moment that it has got to, and a series of frames. Those show what has happened
// so far, and then what will happen if the player changes nothing. The rules have no chance in
// them, so that forecast is exact.
import ./game { Game, Move }
import ./units

pub const ticks_between_frames = units.ticks_per_second / 2

// The game at every tick, once that tick's moves have been made. Only the proofs keep this.
type Moments = ProofOnly<List<Game>>

pub type Timeline {
  pub readonly now: Game,
  pub readonly frames: List<Game>,
  pub readonly moments: Moments,
}
  // Nothing but ticks and moves leads from the first moment to the last.
  claim is_played_by_the_rules(@moments)
  claim is_one_of(@moments, @now)

  // After this moment there are only ticks, and the frames are true to them.
  claim is_played_out(@moments, @now.tick)
  claim are_frames_of(@moments, @frames)
  claim @frames.last() == @moments.last()

pub spec fn is_played_by_the_rules(moments: [Game]) -> Bool {
  every tick in 0..moments.size { moments[tick].tick == tick }
    and every tick in 1..moments.size { game.follows(moments[tick - 1], moments[tick]) }
}

// Over any number of ticks and moves, the web grows by just what the winch has pulled, and keeps
// its clamps.
pub proof fn adds_up(moments: [Game], tick: Int) {
  require is_played_by_the_rules(moments) and 0 <= tick < moments.size

  spec (first, later) = (moments[0], moments[tick])
  claim later.pull == first.pull and later.web.clamps.size == first.web.clamps.size
  claim later.web.total_length() == first.web.total_length() + tick * first.pull

  if tick > 0 { adds_up(moments, tick - 1) }
}

spec fn is_one_of(moments: [Game], moment: Game) -> Bool {
  0 <= moment.tick < moments.size and moments[moment.tick] == moment
}

// Whether no move is made after this tick, and the moments stop when the game is over.
spec fn is_played_out(moments: [Game], from: Int) -> Bool {
  0 <= from < moments.size
    and every tick in from + 1..moments.size { game.is_next_tick(moments[tick - 1], moments[tick]) }
    and every tick in 0..moments.size { moments[tick].is_over() == (tick == moments.size - 1) }
}

// Whether a trip's chart needs this moment: on each half second, after a move, or as an ant ends.
spec fn is_to_be_charted(before: Game, moment: Game) -> Bool {
  moment.tick % 25 == 0
    or moment.web.clamps != before.web.clamps
    or moment.web.arrows != before.web.arrows
    or moment.hungry_count() < before.hungry_count()
}

// The frames are moments, in order. They include every one at which an ant stands at a knot, and
// every one that a chart needs.
spec fn are_frames_of(moments: [Game], frames: [Game]) -> Bool {
  every frame in frames { is_one_of(moments, frame) }
    and every later in 0..frames.size {
      every earlier in 0..later { frames[earlier].tick < frames[later].tick }
    }
    and every moment in moments { not moment.has_ant_at_knot() or frames.has(moment) }
    and every tick in 1..moments.size {
      not is_to_be_charted(moments[tick - 1], moments[tick]) or frames.has(moments[tick])
    }
}

pub fn Timeline.new(start: Game) -> Timeline {
  proved require start.tick == 0
  claim result.now == start

  played_out(proof_only([]), [], start)
}

// The game as it will end, if no more moves are made.
pub fn Timeline.end(self) -> Game {
  claim result == @moments[@moments.size - 1] and result.is_over()
  claim if @now.is_over() { result == @now }

  @frames[@frames.size - 1]
}

// Plays one tick, unless the game is over.
pub fn Timeline.step(edit self) {
  claim if old @now.is_over() { @now == old @now } else { game.is_next_tick(old @now, @now) }

  // What was forecast is what happens.
  claim @moments == old @moments and @frames == old @frames

  if @now.is_over() { return }
  spec before = @now
  @now.step()
  proof game.has_one_next_tick(before, @now, @moments[@now.tick])
}

// Returns false, and changes nothing, if the move isn't allowed.
pub fn Timeline.make(edit self, move: Move) -> Bool {
  claim result == old @now.allows(move)
  claim if result { game.is_moved(old @now, @now, move) } else { identical(self, old self) }

  // No move changes the past.
  claim @moments[..@now.tick] == (old @moments)[..@now.tick]

  var moved = @now
  if not moved.make(move) { return false }
  @branch(moved)
  true
}

// Makes those of the moves that are allowed, and works out the forecast once for them all.
pub fn Timeline.make_all(edit self, moves: [Move]) {
  claim game.is_rearranged(old @now, @now) and @now == (old @now).after(moves)
  claim @moments[..@now.tick] == (old @moments)[..@now.tick]

  moved = @now.after(moves)
  if moved != @now { @branch(moved) }
}

// Goes back to the last earlier moment at which an ant stood at a knot, if there's one.
pub fn Timeline.rewind(edit self) -> Bool {
  claim result == old @has_passed_a_knot()
  claim if result { is_rewound(old self, self) } else { identical(self, old self) }

  turn = @frames.last_where(
    frame => frame.tick < @now.tick and not frame.ants_at_knots().is_empty()
  ) else return false
  @branch(turn)
  true
}

pub spec fn Timeline.has_passed_a_knot(self) -> Bool {
  any tick in 0..@now.tick { @moments[tick].has_ant_at_knot() }
}

// Whether `after` is just as `before` was when an ant last stood at a knot, with the same past.
pub spec fn is_rewound(before: Timeline, after: Timeline) -> Bool {
  turn = after.now.tick
  turn < before.now.tick
    and after.moments[..turn + 1] == before.moments[..turn + 1]
    and after.now == before.moments[turn]
    and after.now.has_ant_at_knot()
    and every tick in turn + 1..before.now.tick { not before.moments[tick].has_ant_at_knot() }
}

// Keeps what happened before this moment, and plays the rest out afresh from it.
fn Timeline.branch(edit self, take now: Game) {
  proved require 0 <= now.tick <= @now.tick and game.is_rearranged(@moments[now.tick], now)
  claim @now == old now
  claim @moments[..@now.tick] == (old @moments)[..@now.tick]

  past = @frames.filter(frame => frame.tick < now.tick)
  self = played_out(proof_only(@moments[..now.tick]), past, now)
}

// Adds this moment to a past that leads up to it, and then the rest of the game, with no moves.
fn played_out(past: Moments, past_frames: [Game], now: Game) -> Timeline {
  proved require is_played_by_the_rules(past + [now]) and are_frames_of(past, past_frames)
  proved require every moment in past { not moment.is_over() }
  claim result.now == now and result.moments[..now.tick] == past

  // Every game comes to an end, so a forecast can't hang the page.
  claim terminates

  var frames: List<Game> = past_frames + [now], future = now
  var moments: Moments = proof_only(past + [now])
  spec limit = now.ants.sum(walker => walker.errand.sets_out + walker.errand.stamina)
  while not future.is_over() {
    decreases max(0, limit - future.tick)
    invariant every walker in future.ants {
      walker.errand.sets_out + walker.errand.stamina <= limit
    }

    invariant future.tick >= now.tick and moments.size == future.tick + 1
    invariant moments[future.tick] == future and moments[now.tick] == now
    invariant is_played_by_the_rules(moments)  // Each turn of the loop adds one tick.
    invariant are_frames_of(moments, frames)
    invariant every tick in 0..future.tick { not moments[tick].is_over() }

    // The forecast has no moves in it.
    invariant every tick in now.tick + 1..moments.size {
      game.is_next_tick(moments[tick - 1], moments[tick])
    }

    hungry_before = future.hungry_count()
    future.step()
    moments = proof_only(moments + [future])
    is_eventful = future.hungry_count() < hungry_before or not future.ants_at_knots().is_empty()
    if is_eventful or future.tick % ticks_between_frames == 0 { frames.push(future) }
  }

  Timeline { now, frames, moments }
}
