// The player's best time on each level that they've won.
import json { Json }
import ./level { Level }

pub data Records { best_ticks: Map<Text, Int> = Map() }
pub Records is Json

pub type Standing = unsolved | solved | within_par

pub fn Records.note_win(edit self, level_id: Str, ticks: Int) {
  claim @best_ticks.get(level_id) == min(ticks, (old @best_ticks).get(level_id) else ticks)
  claim every id, best in old @best_ticks { id == level_id or @best_ticks.get(id) == best }

  // A win on one web never counts for another.
  claim every id, _ in @best_ticks { id == level_id or (old @best_ticks).has(id) }

  @best_ticks[level_id] = min(ticks, @best_ticks.get(level_id) else ticks)
}

pub fn Records.standing(self, played: Level) -> Standing {
  // A star is for a best time of par or less, at 50 ticks a second.
  claim result == match @best_ticks.get(played.id) {
    none => :unsolved
    some(best) => if played.par_seconds is some(par) and best <= 50 * par {
      :within_par
    } else {
      :solved
    }
  }

  best = @best_ticks.get(played.id) else return :unsolved
  if played.is_within_par(best) { :within_par } else { :solved }
}
