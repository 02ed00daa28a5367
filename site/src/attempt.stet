// One go at one of the levels, by the player or by Show me. The page keeps its game in one of
// these, so a game can't be parted from its level or its timeline.
import ./game { Move }
import ./level { Level }
import ./levels
import ./timeline { Timeline }

pub type Attempt {
  pub readonly level_number: Int,
  pub readonly is_shown: Bool,  // Whether the level's own solution is making the moves.
  pub readonly timeline: Timeline,
}

pub fn Attempt.new(level_number: Int, is_shown: Bool = false) -> Attempt {
  var timeline = Timeline(levels.all[level_number].start())
  if is_shown { make_solution_moves(edit timeline, levels.all[level_number]) }
  Attempt { level_number, is_shown, timeline }
}

pub fn Attempt.step(edit self) {
  @timeline.step()
  if @is_shown {
    make_solution_moves(edit @timeline, levels.all[@level_number])
  }
}

// A move of the player's. Returns false, and changes nothing, if it isn't allowed.
pub fn Attempt.make(edit self, move: Move) -> Bool { not @is_shown and @timeline.make(move) }

// Back a knot. Returns false, and changes nothing, if there's no knot to go back to.
pub fn Attempt.rewind(edit self) -> Bool { @timeline.rewind() }

fn make_solution_moves(edit played: Timeline, chosen: Level) {
  for move in chosen.moves_due(played.now) { _ = played.make(move) }
}
