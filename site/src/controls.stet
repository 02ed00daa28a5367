// The bar under the board, which runs the winch.
import icons { Icon }
import ./ant { Ant }
import ./game { Game }
import ./level
import ./session
import ./words

// What's happening, and what the player can do about it.
fn advice(now: Game, is_running: Bool) -> Text {
  if now.is_over() { return "The winch has stopped." }
  if now.web.clamps.is_empty() { return "There's nothing to move here. Have faith." }

  at_knots = now.ants_at_knots()
  if now.tick > 0 and not is_running and not at_knots.is_empty() {
    return at_knots.map(walker => next_turn(walker, now)).join(" ")
  }

  clamp = if now.web.clamps.size == 1 { "clamp" } else { "ringed clamp" }
  "Press a span to move the {clamp} there. Press a knot to turn its arrow."
}

fn next_turn(walker: Ant, now: Game) -> Text {
  (here, there) = (walker.knot(), ant.leg_from(walker.knot(), now.web).to)
  "{walker.errand.name.label} is at {level.letter(here)}, and will head for {level.letter(there)}."
}

pub view Controls() {
  <p class="advice" role="status">{advice(session.game, session.is_running)}</p>
  <div class="controls">
    <button
      class="primary winch-button"
      disabled={session.game.is_over()}
      on.click={session.toggle_winch()}
    >
      if session.is_running {
        <Icon name={icons.pause}/>
        "Pause"
      } else {
        <Icon name={icons.play}/>
        if session.game.tick == 0 { "Start the winch" } else { "Carry on" }
      }
    </button>
    <button class="ghost" aria-pressed={session.is_fast} on.click={session.toggle_fast()}>
      <Icon name={icons.fast_forward}/>
      "Fast"
    </button>
    <button class="ghost" disabled={session.game.tick == 0} on.click={session.rewind()}>
      <Icon name={icons.skip_back}/>
      "Back a knot"
    </button>
    <button class="ghost" on.click={session.start_over()}>
      <Icon name={icons.rotate_ccw}/>
      "Start over"
    </button>
    <label class="option">
      <input
        type="checkbox"
        role="switch"
        checked={session.pauses_at_knots}
        on.change={session.set_pauses_at_knots(checked)}
      />
      "Pause at knots"
    </label>
    <p class="clock" role="timer">{words.clock(session.game.tick)}</p>
  </div>
}
