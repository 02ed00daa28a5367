// The page's frame.
import widgets/toasts
import ./board
import ./controls
import ./roster
import ./session

view Page() {
  <div class="page">
    <header class="masthead">
      <h1>"Ants on Elastic"</h1>
    </header>
    <main class="play">
      <hgroup class="briefing">
        <h2>"{session.level_number + 1}. {session.level.title}"</h2>
        <p>{session.level.brief}</p>
      </hgroup>
      <section class="stage" aria-label="The game">
        <board.Board/>
        <controls.Controls/>
      </section>
      <section class="side" aria-label="The ants">
        <roster.Roster/>
      </section>
    </main>
    <toasts.ToastList/>
  </div>
}
