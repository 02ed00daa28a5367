// A card for each ant, with its strength and how its trip will end, and the chart of one.
import ./ant { Ant }
import ./chart
import ./design
import ./game { Game }
import ./pieces
import ./trip { Trip }
import ./units
import ./words

pub view Roster(now: Game, trips: [Trip], followed: Int, on.follow: Int) {
  <ul class="roster">
    for which, walker in now.ants key which {
      <li>
        <Card
          walker={walker}
          trip={trips[which]}
          tick={now.tick}
          is_followed={followed == which}
          on.follow={on.follow(which)}
        />
      </li>
    }
  </ul>
}

view Card(walker: Ant, trip: Trip, tick: Int, is_followed: Bool, on.follow) {
  live name = walker.errand.name
  live ticks_walked = (tick - walker.errand.sets_out).clamp(0, trip.ticks())
  live ticks_left = walker.errand.stamina - @ticks_walked

  <button
    class="plain ant-card"
    aria-pressed={is_followed}
    style.--ant={@name.color}
    on.click={on.follow()}
  >
    <svg class="portrait" viewBox="-30 -30 60 60" aria-hidden="true">
      <g transform="rotate(-90)"><pieces.AntBody name={@name}/></g>
    </svg>
    <span class="who">
      <strong>{@name.label}</strong>
      " {design.letter(walker.errand.nest)} to {design.letter(walker.errand.crumb)}"
    </span>
    <span class="strength">{strength(walker, tick, @ticks_left)}</span>
    <span class="meter">
      <span style.width="{100.0 * F64(@ticks_left) / F64(walker.errand.stamina)}%"></span>
    </span>
    <span class="outlook" class.good={trip.ending == :arrived}>
      {words.ending(trip, is_forecast: walker.fate == :hungry)}
    </span>
  </button>
}

fn strength(walker: Ant, tick: Int, ticks_left: Int) -> Text {
  wait = walker.errand.sets_out - tick
  match walker.fate {
    :fed => "Fed"
    :gave_up => "Worn out"
    :hungry if wait > 0 => "Leaves in {wait.ceil_div(units.ticks_per_second)} s"
    :hungry => "{ticks_left.ceil_div(units.ticks_per_second)} s left"
  }
}

pub view FollowedTrip(now: Game, trips: [Trip], followed: Int) {
  live trip = trips[followed]
  live walked = now.tick - now.ants[followed].errand.sets_out

  <div class="panel">
    <h3>
      "{@trip.name.label}'s trip"
      if @walked < @trip.ticks() { <small>" if nothing changes"</small> }
      if @trip.beat_the_odds() { <span class="badge warning">"Against the odds"</span> }
    </h3>
    <chart.Chart trip={@trip} walked={@walked}/>
  </div>
}
