// The bar under the board, which runs the winch.
import icons { Icon }
import ./session
import ./words

pub view Controls() {
  <div class="controls">
    <button
      class="primary winch-button"
      disabled={session.game.is_over()}
      on.click={session.toggle_winch()}
    >
      if session.is_running {
        <Icon name={icons.pause}/>
        "Pause"
      } else {
        <Icon name={icons.play}/>
        if session.game.tick == 0 { "Start the winch" } else { "Carry on" }
      }
    </button>
    <button class="ghost" on.click={session.start_over()}>
      <Icon name={icons.rotate_ccw}/>
      "Start over"
    </button>
    <p class="clock" role="timer">{words.clock(session.game.tick)}</p>
  </div>
}
