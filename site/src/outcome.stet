// How a whole game ends.
import ./ant { Name }
import ./game { Game }
import ./level { Level }

pub type Outcome = win(ticks: Int, has_star: Bool) | hungry(names: List<Name>)

pub fn of(end: Game, played: Level) -> Outcome {
  claim match result {
    // The time is the whole game's. A star is for par or less, at 50 ticks a second.
    :win(ticks, has_star) => ticks == end.tick
      and has_star == (played.par_seconds is some(par) and ticks <= 50 * par)
      and every walker in end.ants { walker.fate == :fed }
    :hungry(names) => not names.is_empty()
      and names == end.ants.filter(it => it.fate != :fed).map(it => it.errand.name)
  }

  if end.is_won() { return :win(end.tick, played.is_within_par(end.tick)) }
  :hungry(end.ants.filter(it => it.fate != :fed).map(it => it.errand.name))
}
