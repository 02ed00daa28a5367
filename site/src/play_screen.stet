// The screen on which a level is played.
import ./board
import ./chart
import ./controls
import ./roster
import ./saved
import ./session
import ./sharing { Stiffness }
import ./times

pub view PlayScreen() {
  task follow_edits {
    restart on session.is_out_of_date

    session.catch_up()
  }

  <div class="play">
    <Briefing/>
    <section class="stage" aria-label="The game">
      <board.Board/>
      <controls.Controls/>
      <board.GrowthList/>
      <RubberKey/>
    </section>
    <section class="side" aria-label="The ants">
      <roster.Roster/>
      <FollowedTrip/>
    </section>
  </div>
}

view Briefing() {
  live level = session.level

  <header class="briefing">
    if session.source is :level(number) {
      <h2>"{number + 1}. {@level.title}"</h2>
      <times.Times played={@level} best_ticks={saved.records.best_ticks.get(@level.id)}/>
    } else if session.own_web is some(kept) {
      <h2 class="own-title">{kept.title}</h2>
      <times.OwnTimes shown={kept}/>
    }
    <p class="brief">{@level.brief}</p>
  </header>
}

view RubberKey() {
  <ul class="rubber-key" aria-label="Kinds of rubber">
    for stiffness in Stiffness.all {
      <li class={stiffness.name}>
        <strong>{stiffness.name}</strong>
        " takes {stiffness.give.with_noun("part", "parts")} of a pull"
      </li>
    }
  </ul>
}

view FollowedTrip() {
  live trip = session.trips[session.followed]
  live walked = session.game.tick - session.game.ants[session.followed].errand.sets_out

  <div class="panel">
    <h3>
      "{@trip.name.label}'s trip"
      if @walked < @trip.ticks() { <small>" if nothing changes"</small> }
      if @trip.beat_the_odds() { <span class="badge warning">"Against the odds"</span> }
    </h3>
    <chart.Chart trip={@trip} walked={@walked}/>
  </div>
}
