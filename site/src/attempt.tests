import ./game { Game }
import ./levels

type Small = Int where 0 <= it < 12

type Press =
  | run(ticks: u8)
  | clamp(clamp: Small, span: Small)
  | arrow(knot: Small, span: Small)
  | choose(clamp: Small)
  | back_a_knot
  | start_over
  | show_me
  | open_web(Small)

type Presses = List<Press> where it.size <= 12

// The plain version, which keeps the game as it was at every tick, and has no forecast.
data Model { chosen: Level, is_shown: Bool, moments: List<Game> }

fn Model.new(chosen: Level, is_shown: Bool) -> Model {
  var model = Model { chosen, is_shown, moments: [] }
  model.record(chosen.start())
  model
}

fn Model.now(self) -> Game { @moments[@moments.size - 1] }

fn Model.record(edit self, take now: Game) {
  if @is_shown {
    for move in @chosen.moves_due(now) { _ = now.make(move) }
  }

  @moments.push(now)
}

fn Model.step(edit self) {
  var now = @now()
  if now.is_over() { return }
  now.step()
  @record(now)
}

fn Model.make(edit self, move: Move) -> Bool {
  not @is_shown and @moments[@moments.size - 1].make(move)
}

fn Model.rewind(edit self) -> Bool {
  turn = @moments[..@moments.size - 1].find_last_where(it => it.ants_at_knots().size > 0)
    else return false
  @moments.truncate(turn + 1)
  true
}

fn press(edit tried: Attempt, edit model: Model, pressed: Press) {
  match pressed {
    :run(ticks) => for _ in 0..4 * Int(ticks) {
      tried.step()
      model.step()
    }
    :clamp(clamp, span) => {
      move = Move.clamp(clamp % 3, span)
      expect tried.make(move) == model.make(move)
    }
    :arrow(knot, span) => expect tried.make(:arrow(knot, span)) == model.make(:arrow(knot, span))
    :choose(clamp) => expect tried.make(:choose(clamp % 4)) == model.make(:choose(clamp % 4))
    :back_a_knot => expect tried.rewind() == model.rewind()
    :start_over | :show_me => {
      tried = Attempt(tried.level, is_shown: pressed == :show_me)
      model = Model(model.chosen, pressed == :show_me)
    }
    :open_web(number) => {
      tried = Attempt(levels.all[number % levels.all.size])
      model = Model(levels.all[number % levels.all.size], false)
    }
  }
}

test "an attempt agrees with a plain list of every tick" (first: Small, presses: Presses) {
  set_time_limit(120s)
  var tried = Attempt(levels.all[0]), model = Model(levels.all[0], false)
  press(edit tried, edit model, :open_web(first))
  for pressed in presses {
    press(edit tried, edit model, pressed)
    now = tried.timeline.now
    expect now == model.now()
    expect tried.timeline.frames.all(it => it.tick > now.tick or it == model.moments[it.tick])
  }
}

test "Show me wins each web within par, and Back a knot then retraces it to the start" {
  var shown = Attempt(levels.all[each(0..levels.all.size)], is_shown: true)
  opening = copy shown.timeline.now
  while not shown.timeline.now.is_over() { shown.step() }
  expect shown.timeline.now.is_won()
  expect shown.level.is_within_par(shown.timeline.now.tick)

  while shown.rewind() { expect not shown.make(:arrow(0, 0)) }
  expect shown.timeline.now == opening
}

test "the player's moves, replayed by Show me, give the very same game" (
  first: Small,
  presses: Presses,
) {
  set_time_limit(120s)
  chosen = levels.all[first % levels.all.size]
  var tried = Attempt(chosen), model = Model(chosen, false)
  for pressed in presses {
    if pressed is not :show_me | :open_web(_) { press(edit tried, edit model, pressed) }
  }

  var shown = Attempt(Level { ..chosen, solution: :replay(tried.moves) }, is_shown: true)
  for moment in model.moments {
    expect shown.timeline.now == moment
    shown.step()
  }

  expect shown.timeline.end() == tried.timeline.end()
}
