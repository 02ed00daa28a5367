// A whole game, as a series of frames: what has happened so far, and then what will happen if the
// player changes nothing. The rules have no chance in them, so that forecast is exact.
import ./game { Game }
import ./units

const ticks_between_frames = units.ticks_per_second / 2

pub type Timeline { pub readonly frames: List<Game> }

pub fn Timeline.new(start: Game) -> Timeline {
  var timeline = Timeline { frames: [] }
  timeline.branch(start)
  timeline
}

// Keeps what happened before this moment, and plays the rest out afresh from it.
pub fn Timeline.branch(edit self, now: Game) {
  @frames.retain(frame => frame.tick < now.tick)
  @frames.push(now)

  var future = now
  while not future.is_over() {
    hungry_before = future.hungry_count()
    future.step()
    is_eventful = future.hungry_count() < hungry_before or not future.ants_at_knots().is_empty()
    if is_eventful or future.tick % ticks_between_frames == 0 { @frames.push(future) }
  }
}

// The last moment before this tick at which an ant stood at a knot.
pub fn Timeline.last_turn_before(self, tick: Int) -> Game? {
  @frames.last_where(frame => frame.tick < tick and not frame.ants_at_knots().is_empty())
}
