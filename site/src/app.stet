// The page's frame.
import widgets/toasts
import ./board
import ./chart
import ./controls
import ./roster
import ./session

view Page() {
  <div class="page">
    <header class="masthead">
      <h1>"Ants on Elastic"</h1>
    </header>
    <main class="play">
      <hgroup class="briefing">
        <h2>"{session.level_number + 1}. {session.level.title}"</h2>
        <p>{session.level.brief}</p>
      </hgroup>
      <section class="stage" aria-label="The game">
        <board.Board/>
        <controls.Controls/>
      </section>
      <section class="side" aria-label="The ants">
        <roster.Roster/>
        <FollowedTrip/>
      </section>
    </main>
    <toasts.ToastList/>
  </div>
}

view FollowedTrip() {
  live trip = session.trips[session.followed]
  live walked = session.game.tick - session.level.errands[session.followed].sets_out

  <div class="panel">
    <h3>
      "{@trip.name.label}'s trip"
      if @walked < @trip.ticks() { <small>" if you change nothing"</small> }
      if @trip.beat_the_odds() { <span class="badge warning">"Against the odds"</span> }
    </h3>
    <chart.Chart trip={@trip} walked={@walked}/>
  </div>
}
