// The bar under the board, which runs the winch.
import icons { Icon }
import ./commentary
import ./session
import ./words

pub view Controls() {
  <div class="remarks">
    <Forecast/>
    <Commentary/>
  </div>
  <div class="controls">
    <MainButton/>
    <button class="ghost" aria-pressed={session.is_fast} on.click={session.toggle_fast()}>
      <Icon name={icons.fast_forward}/>
      "Fast"
    </button>
    <button class="ghost" disabled={session.game.tick == 0} on.click={session.rewind()}>
      <Icon name={icons.skip_back}/>
      "Back a knot"
    </button>
    <button class="ghost" on.click={session.start_over()}>
      <Icon name={icons.rotate_ccw}/>
      "Start over"
    </button>
    if session.level.par_seconds is not none {
      <button class="ghost" on.click={session.show_solution()}>
        <Icon name={icons.lightbulb}/>
        "Show me"
      </button>
    }
    <label class="option">
      <input
        type="checkbox"
        role="switch"
        checked={session.pauses_at_knots}
        on.change={session.set_pauses_at_knots(checked)}
      />
      "Pause at knots"
    </label>
    <p class="clock" role="timer">{words.clock(session.game.tick)}</p>
  </div>
}

view Forecast() {
  if session.forecast is some(coming) {
    <p class="prospect" class.good={coming is :win(_, _)} aria-live="polite">
      {commentary.forecast(coming, session.level)}
    </p>
  }
}

view Commentary() {
  live game = session.game

  <p class="advice" class.over={@game.is_over()} class.won={@game.is_won()} role="status">
    if session.is_showing {
      {commentary.showing(@game, session.level)}
    } else if @game.is_over() {
      {commentary.verdict(@game, session.level, has_set_par: session.has_set_par)}
    } else {
      {commentary.advice(@game, session.is_running)}
    }
  </p>
}

// This is one button throughout, so that it keeps the focus from one web to the next.
view MainButton() {
  <button class="primary winch-button" on.click={session.go_on()}>
    match session.next_step {
      :start => {
        <Icon name={icons.play}/>
        "Start the winch"
      }
      :pause => {
        <Icon name={icons.pause}/>
        "Pause"
      }
      :carry_on => {
        <Icon name={icons.play}/>
        "Carry on"
      }
      :try_again => {
        <Icon name={icons.rotate_ccw}/>
        "Try again"
      }
      :take_over => {
        <Icon name={icons.hand}/>
        "Your turn"
      }
      :next_web => {
        <Icon name={icons.arrow_right}/>
        "Next web"
      }
    }
  </button>
}
