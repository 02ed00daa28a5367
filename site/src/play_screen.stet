// The screen on which a level is played.
import ./board
import ./controls
import ./edit_button
import ./link_views
import ./roster
import ./saved
import ./session
import ./sharing { Stiffness }
import ./times

pub view PlayScreen() {
  task follow_edits {
    restart on session.is_out_of_date

    session.catch_up()
  }

  <div class="play">
    <Briefing/>
    <section class="stage" aria-label="The game">
      <board.Board/>
      <controls.Controls/>
      <board.GrowthList/>
      <RubberKey/>
    </section>
    <section class="side" aria-label="The ants">
      <roster.Roster
        now={session.game}
        trips={session.trips}
        followed={session.followed}
        on.follow={session.follow(value)}
      />
      <roster.FollowedTrip now={session.game} trips={session.trips} followed={session.followed}/>
    </section>
  </div>
}

view Briefing() {
  live level = session.level

  <header class="briefing">
    if session.source is :level(number) {
      <h2>"{number + 1}. {@level.title}"</h2>
      <times.Times played={@level} best_ticks={saved.records.best_ticks.get(@level.id)}/>
    } else if session.own_web is some(kept) {
      <h2 class="own-title">{kept.title}</h2>
      <times.OwnTimes shown={kept}/>
    }
    <p class="brief">{@level.brief}</p>
    if session.own_id is some(id) and session.own_web is some(kept) {
      <div class="row">
        <edit_button.EditButton id={id} kept={kept}/>
        <link_views.CopyButton shared={kept}/>
      </div>
    }
  </header>
}

view RubberKey() {
  <ul class="rubber-key" aria-label="Kinds of rubber">
    for stiffness in Stiffness.all {
      <li class={stiffness.name}>
        <strong>{stiffness.name}</strong>
        " takes {stiffness.give.with_noun("part", "parts")} of a pull"
      </li>
    }
  </ul>
}
