// A game as a list of its moves, which is all that it takes to play it again.
import ./game { Game, Move }
import ./units { ticks_per_second }

pub data TimedMove { tick: Int, move: Move }

// `ticks` is how long the game took.
pub data Win { moves: List<TimedMove>, ticks: Size }

pub fn Win.par_seconds(self) -> Int {
  // It's the win's time, rounded up to whole seconds.
  claim 50 * (result - 1) < @ticks <= 50 * result

  @ticks.ceil_div(ticks_per_second)
}

pub fn due(moves: [TimedMove], tick: Int) -> List<Move> {
  moves.filter(it => it.tick == tick).map(it => it.move)
}

pub type NoWin = move_refused | ant_hungry

// Plays the moves, each at its own tick. A move that's timed before the start or after the end
// counts as refused.
pub fn win_by(start: Game, moves: [TimedMove]) -> Win {
  var now = start
  loop {
    if not now.make_all(due(moves, now.tick)) { fail NoWin.move_refused }
    if now.is_over() { break }
    now.step()
  }

  if not moves.all(it => 0 <= it.tick < now.tick) { fail NoWin.move_refused }
  if not now.is_won() { fail NoWin.ant_hungry }
  Win { moves, ticks: now.tick }
}
