// The player's best time on each level that they've won.
import json { Json }
import ./level { Level }

pub data Records { best_ticks: Map<Text, Int> = Map() }
pub Records is Json

pub type Standing = unsolved | solved | within_par

pub fn Records.note_win(edit self, level_id: Str, ticks: Int) {
  claim @best_ticks.get(level_id) == min(ticks, (old @best_ticks).get(level_id) else ticks)
  claim every id, best in old @best_ticks { id == level_id or @best_ticks.get(id) == best }

  @best_ticks[level_id] = min(ticks, @best_ticks.get(level_id) else ticks)
}

pub fn Records.standing(self, played: Level) -> Standing {
  best = @best_ticks.get(played.id) else return :unsolved
  if played.is_within_par(best) { :within_par } else { :solved }
}
