// The game that's being played, and the loop that runs its winch.
import ./ant { Fate }
import ./game { Game, Move }
import ./levels
import ./saved
import ./timeline { Timeline }
import ./trip { Trip }
import ./units

const tick_ms = 1000.0 / F64(units.ticks_per_second)
const fast_speed = 3.0

// What the main button does.
pub type Step = start | pause | carry_on | try_again | take_over | next_web

pub var level_number = 0
pub var game = levels.all[0].start()
pub var timeline = Timeline(levels.all[0].start())
pub var is_running = false
pub var is_fast = false
pub var pauses_at_knots = true
pub var is_showing = false  // Whether the level's own solution is making the moves.
pub var followed = 0        // The ant whose route is shown.

// Pressing a free span moves the first of these clamps, which then goes to the back.
var clamp_queue = clamps_in_order(levels.all[0].start())

pub live level = levels.all[@level_number]
pub live trips = List.filled_by(@level.errands.size, which => Trip(@timeline.frames, which))
pub live next_clamp = @clamp_queue.first()
pub live can_move = not @game.is_over() and not @is_showing

pub live next_step: Step = if @game.is_over() and @is_showing {
  :take_over
} else if @game.is_won() and @level_number + 1 < levels.all.size {
  :next_web
} else if @game.is_over() {
  :try_again
} else if @is_running {
  :pause
} else if @game.tick == 0 {
  :start
} else {
  :carry_on
}

task open_first_unsolved_level {
  open_level(levels.all.find_where(it => saved.records.standing(it) == :unsolved) else 0)
}

fn clamps_in_order(start: Game) -> List<Int> { List.filled_by(start.web.clamps.size, i => Int(i)) }

pub fn open_level(number: Int) {
  @level_number = number
  @followed = 0
  start_over()
}

pub fn start_over() {
  @game = @level.start()
  @timeline = Timeline(@game)
  @clamp_queue = clamps_in_order(@game)
  @is_running = false
  @is_showing = false
}

pub fn show_solution() {
  start_over()
  @is_showing = true
  @is_running = true
  make_solution_moves()
}

fn make_solution_moves() {
  for move in @level.moves_due(@game) { _ = make(move) }
}

pub fn follow(which: Int) { @followed = which }

pub fn go_on() {
  match @next_step {
    :start | :carry_on => @is_running = true
    :pause => pause()
    :try_again | :take_over => start_over()
    :next_web => open_level(@level_number + 1)
  }
}

pub fn pause() { @is_running = false }

pub fn rewind() {
  @game = @timeline.last_turn_before(@game.tick) else return
  @timeline.branch(@game)
  pause()
}

pub fn toggle_fast() { @is_fast = not @is_fast }

pub fn set_pauses_at_knots(pauses: Bool) { @pauses_at_knots = pauses }

pub fn choose_clamp(clamp: Int) {
  @clamp_queue = [clamp] + @clamp_queue.filter(other => other != clamp)
}

pub fn move_clamp(clamp: Int, span: Int) {
  if @can_move and make(:clamp(clamp, span)) {
    @clamp_queue = @clamp_queue.filter(other => other != clamp) + [clamp]
  }
}

pub fn point_arrow(knot: Int, span: Int) {
  if @can_move { _ = make(:arrow(knot, span)) }
}

fn make(move: Move) -> Bool {
  is_made = @game.make(move)
  if is_made { @timeline.branch(@game) }
  is_made
}

task run_winch {
  run while @is_running

  var last_frame = await Window.next_frame(), owed_ms = 0.0
  loop {
    now = await Window.next_frame()

    // A hidden tab gets no frames, so a long gap counts as a short one.
    owed_ms += min(now - last_frame, 250.0) * if @is_fast { fast_speed } else { 1.0 }
    last_frame = now
    while @is_running and owed_ms >= tick_ms {
      owed_ms -= tick_ms
      play_tick()
    }
  }
}

fn play_tick() {
  fates_before = @game.ants.map(walker => walker.fate)
  @game.step()
  if @game.is_over() { pause() }

  if @is_showing {
    make_solution_moves()
  } else {
    save_what_ended(fates_before)
    if @pauses_at_knots and not @game.ants_at_knots().is_empty() { pause() }
  }
}

fn save_what_ended(fates_before: [Fate]) {
  for which, walker in @game.ants {
    if walker.fate != fates_before[which] { saved.log_trip(@level.title, @trips[which]) }
  }

  if @game.is_won() { saved.note_win(@level.id, @game.tick) }
}
