// A card for each ant, with its strength and how its trip will end.
import ./ant { Ant }
import ./design
import ./level
import ./pieces
import ./session
import ./trip { Trip }
import ./units
import ./words

pub view Roster() {
  <ul class="roster">
    for which, walker in session.game.ants key which {
      <li><Card which={which} walker={walker} trip={session.trips[which]}/></li>
    }
  </ul>
}

view Card(which: Int, walker: Ant, trip: Trip) {
  live name = walker.errand.name
  live ticks_walked = (session.game.tick - walker.errand.sets_out).clamp(0, trip.ticks())
  live ticks_left = walker.errand.stamina - @ticks_walked

  <button
    class="plain ant-card"
    aria-pressed={session.followed == which}
    style.--ant={@name.color}
    on.click={session.follow(which)}
  >
    <svg class="portrait" viewBox="-30 -30 60 60" aria-hidden="true">
      <g transform="rotate(-90)"><pieces.AntBody name={@name}/></g>
    </svg>
    <span class="who">
      <strong>{@name.label}</strong>
      " {design.letter(walker.errand.nest)} to {design.letter(walker.errand.crumb)}"
    </span>
    <span class="strength">{strength(walker, session.game.tick, @ticks_left)}</span>
    <span class="meter">
      <span style.width="{100.0 * F64(@ticks_left) / F64(walker.errand.stamina)}%"></span>
    </span>
    <span class="outlook" class.good={trip.ending == :arrived}>
      {words.ending(trip, is_forecast: walker.fate == :hungry)}
    </span>
  </button>
}

fn strength(walker: Ant, tick: Int, ticks_left: Int) -> Text {
  wait = walker.errand.sets_out - tick
  match walker.fate {
    :fed => "Fed"
    :gave_up => "Worn out"
    :hungry if wait > 0 => "Leaves in {wait.ceil_div(units.ticks_per_second)} s"
    :hungry => "{ticks_left.ceil_div(units.ticks_per_second)} s left"
  }
}
