// A game as a list of its moves, which is all that it takes to play it again.
import ./game { Game, Move }
import ./units { ticks_per_second }

pub data TimedMove { tick: Int, move: Move }

// `ticks` is how long the game took.
pub data Win { moves: List<TimedMove>, ticks: Size }

pub fn Win.par_seconds(self) -> Int {
  // It's the win's time, rounded up to whole seconds.
  claim 50 * (result - 1) < @ticks <= 50 * result

  @ticks.ceil_div(ticks_per_second)
}

pub fn due(moves: [TimedMove], tick: Int) -> List<Move> {
  moves.filter(it => it.tick == tick).map(it => it.move)
}

// The game once the moves that are due have been made.
pub spec fn with_moves_due(now: Game, moves: [TimedMove]) -> Game {
  now.after(due(moves, now.tick))
}

// Whether these are a game's first moments, when just these moves are made.
pub spec fn are_replayed(moments: [Game], start: Game, moves: [TimedMove]) -> Bool {
  moments.size > 0
    and moments[0] == with_moves_due(start, moves)
    and every tick in 1..moments.size { is_replayed(moments[tick - 1], moments[tick], moves) }
}

pub spec fn is_replayed(before: Game, after: Game, moves: [TimedMove]) -> Bool {
  not before.is_over() and any ticked: Game {
    game.is_next_tick(before, ticked) and after == with_moves_due(ticked, moves)
  }
}

// Whether the moves win the game, in just the time that's given.
pub spec fn Win.is_true_of(self, start: Game) -> Bool {
  any run: Run { @is_run(run, start) }
}

pub spec data Run { moments: List<Game> }

pub spec fn Win.is_run(self, run: Run, start: Game) -> Bool {
  are_replayed(run.moments, start, @moves)
    and run.moments.size == @ticks + 1
    and run.moments[@ticks].is_won()
}

// The same moves always give the same game.
pub proof fn replays_agree(one: [Game], other: [Game], start: Game, moves: [TimedMove], tick: Int) {
  require are_replayed(one, start, moves) and are_replayed(other, start, moves)
  require 0 <= tick < one.size and tick < other.size
  claim one[tick] == other[tick]

  if tick > 0 {
    replays_agree(one, other, start, moves, tick - 1)
    prove every a: Game {
      every b: Game {
        if game.is_next_tick(one[tick - 1], a) and game.is_next_tick(one[tick - 1], b) { a == b }
      }
    }
  }
}

// The same moves always win in the same time.
pub proof fn wins_agree(one: Win, other: Win, start: Game) {
  require one.moves == other.moves and one.is_true_of(start) and other.is_true_of(start)
  claim one.ticks == other.ticks

  spec tick = min(one.ticks, other.ticks)
  prove every a: Run {
    every b: Run {
      if one.is_run(a, start) and other.is_run(b, start) { a.moments[tick] == b.moments[tick] }
    }
  } by {
    if one.is_run(a, start) and other.is_run(b, start) {
      replays_agree(a.moments, b.moments, start, one.moves, tick)
    }
  }
}

pub type NoWin = move_refused | ant_hungry

// Plays the moves, each at its own tick. A move that's timed before the start or after the end
// counts as refused.
pub fn win_by(start: Game, moves: [TimedMove]) -> Win {
  proved require start.tick == 0
  claim if succeeds { result.moves == moves and result.is_true_of(start) }

  var now = start
  var moments: ProofOnly<List<Game>> = proof_only([])
  loop {
    invariant moments.size == now.tick
    invariant are_replayed(moments + [with_moves_due(now, moves)], start, moves)

    if not now.make_all(due(moves, now.tick)) { fail NoWin.move_refused }
    moments = proof_only(moments + [now])
    if now.is_over() { break }
    now.step()
  }

  if not moves.all(it => 0 <= it.tick < now.tick) { fail NoWin.move_refused }
  if not now.is_won() { fail NoWin.ant_hungry }
  won = Win { moves, ticks: now.tick }
  prove won.is_run(Run { moments }, start)
  won
}
