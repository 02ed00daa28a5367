import random
import test_tabs { becomes_true, css }
import ./edits
import ./helpers { forecast_line, open_shelf, play_out, times_shown }
import ./own_web { OwnWeb }
import ./samples { won_web }

with test_tabs

// A single rope that's won this many ticks after a whole second.
fn rope_won_at(edit rng: random.Rng, ticks_over: Int) -> OwnWeb {
  loop {
    var made = edits.edited(edits.single_rope, :move_knot(1, 20 + rng.below(30), 0))
    made.winch = 1 + rng.below(6)
    won = won_web("Rope", made, [])
    if won.best_ticks is some(ticks) and ticks % 50 == ticks_over { return won }
  }
}

test "every line gives a win's time in the same way, and it reads as within par just when it is" {
  set_time_limit(120s)
  (ticks_over, slack) = (each(0, 1, 2, 3, 49), each(-1, 0, 1))
  var rng = random.new(10 * ticks_over + slack + 1)
  won = rope_won_at(edit rng, ticks_over)
  ticks = won.best_ticks else panic("it wasn't won")
  par = ticks / 50 + slack
  tab = open_shelf([won.with_par(par)])
  tab.click("Play Rope")

  time = times_shown(tab)[0].strip_prefix("Par {par} s · Best ") else panic("there's no best time")
  seconds = time.strip_suffix(" s")?.to_float() else panic("that isn't a time")
  expect seconds.is_near(F64(ticks) / 50.0, 0.05) and (seconds <= F64(par)) == (ticks <= 50 * par)

  var lines = [forecast_line(tab) else panic("there's no forecast")].list()
  play_out(tab)
  lines.push(helpers.advice(tab))
  tab.click("Show me")
  expect becomes_true(30s, () => tab.count(css(".advice.over")) == 1)
  lines.push(helpers.advice(tab))
  expect lines.filter(line => not line.contains(" in {time}")) == []
}
