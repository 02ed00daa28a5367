// A web's par, and the player's best time on it.
import icons { Icon }
import ./level { Level }
import ./own_web { OwnWeb }
import ./words

pub view Times(played: Level, best_ticks: Int?, has_star: Bool = false) {
  if played.par_seconds is some(par) {
    <p class="times">
      "Par {par} s"
      if best_ticks is some(best) { " · Best {words.winning_time(best, played)}" }
      if has_star {
        <span class="star" role="img" aria-label="Star"><Icon name={icons.star}/></span>
      }
    </p>
  }
}

// The eight have their stars on their buttons, so only these need one here.
pub view OwnTimes(shown: OwnWeb) {
  <Times played={shown.level()} best_ticks={shown.best_ticks} has_star={shown.has_star()}/>
}
