// A whole game: the moment that it has got to, and a series of frames. Those show what has happened
// so far, and then what will happen if the player changes nothing. The rules have no chance in
// them, so that forecast is exact.
import ./game { Game, Move }
import ./units

const ticks_between_frames = units.ticks_per_second / 2

pub type Timeline { pub readonly now: Game, pub readonly frames: List<Game> }

pub fn Timeline.new(start: Game) -> Timeline { Timeline { now: start, frames: forecast(start) } }

// Plays one tick, unless the game is over.
pub fn Timeline.step(edit self) {
  if not @now.is_over() { @now.step() }
}

// Returns false, and changes nothing, if the move isn't allowed.
pub fn Timeline.make(edit self, move: Move) -> Bool {
  var moved = @now
  if not moved.make(move) { return false }
  @branch(moved)
  true
}

// Goes back to the last earlier moment at which an ant stood at a knot, if there's one.
pub fn Timeline.rewind(edit self) -> Bool {
  turn = @frames.last_where(
    frame => frame.tick < @now.tick and not frame.ants_at_knots().is_empty()
  ) else return false
  @branch(turn)
  true
}

// Keeps what happened before this moment, and plays the rest out afresh from it.
fn Timeline.branch(edit self, take now: Game) {
  @frames.retain(frame => frame.tick < now.tick)
  @frames.append(forecast(now))
  @now = now
}

// The frames from this moment to the end of the game, if no move is made.
fn forecast(now: Game) -> List<Game> {
  var frames: List<Game> = [now], future = now
  while not future.is_over() {
    hungry_before = future.hungry_count()
    future.step()
    is_eventful = future.hungry_count() < hungry_before or not future.ants_at_knots().is_empty()
    if is_eventful or future.tick % ticks_between_frames == 0 { frames.push(future) }
  }

  frames
}
