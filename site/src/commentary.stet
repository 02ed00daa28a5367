// The lines under the board, which say how the game will end, and what the player can do now.
import ./ant { Ant, Name }
import ./game { Game }
import ./design
import ./level { Level }
import ./outcome { Outcome }
import ./words

pub fn advice(now: Game, is_running: Bool) -> Text {
  if now.web.spans.size == 1 { return "There's nothing to move here. Have faith." }

  at_knots = now.ants_at_knots()
  if now.tick > 0 and not is_running and not at_knots.is_empty() {
    return at_knots.map(walker => next_turn(walker, now)).join(" ")
  }

  if now.web.clamps.is_empty() {
    return "This web has no clamps. Press a knot to turn its arrow."
  }

  clamp = if now.web.clamps.size == 1 { "clamp" } else { "ringed clamp" }
  "Press a span to move the {clamp} there. Press a knot to turn its arrow."
}

fn next_turn(walker: Ant, now: Game) -> Text {
  (here, there) = (walker.knot(), ant.leg_from(walker.knot(), now.web).to)
  "{walker.errand.name.label} is at {design.letter(here)}, and will head for {design.letter(there)}."
}

pub fn showing(now: Game, played: Level) -> Text {
  if now.is_over() {
    return "That's one way to do it, in {words.winning_time(now.tick, played)}."
  }

  "Watch the clamps and the arrows. This run doesn't count, and Start over ends it."
}

fn listed(names: [Name]) -> Text { words.listed(names.map(name => Text(name.label))) }

pub fn forecast(coming: Outcome, played: Level) -> Text {
  match coming {
    :hungry(names) => "If nothing changes: {listed(names)} will go hungry."
    :win(ticks, _) if played.par_seconds is none =>
      "If nothing changes: a win in {words.clock(ticks)}."
    :win(ticks, has_star) => {
      star = if has_star { "a star" } else { "no star" }
      "If nothing changes: a win in {words.winning_time(ticks, played)}, with {star}."
    }
  }
}

// Tenths can hide why a time was rounded up.
fn par_set(ticks: Int, par: Int) -> Text {
  if not words.is_a_whisker_over(ticks, par - 1) {
    return "That sets par at {par} s, and earns a star."
  }

  "To be exact it's {words.exact_clock(ticks)}, which sets par at {par} s and earns a star."
}

pub fn verdict(end: Game, played: Level, has_set_par: Bool = false) -> Text {
  match outcome.of(end, played) {
    :hungry(names) => "{listed(names)} went hungry. Go back a knot, or try again."
    :win(ticks, has_star) => {
      who = if end.ants is [only] { only.errand.name.label } else { "Every ant" }
      fed = "{who} is fed, in {words.winning_time(ticks, played)}!"
      par = played.par_seconds else return fed
      against_par = if has_set_par {
        par_set(ticks, par)
      } else if has_star {
        "That's within par, and earns a star."
      } else {
        "Make it {par} s for a star."
      }

      "{fed} {against_par}"
    }
  }
}
