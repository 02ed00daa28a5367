// The game that's being played, and the loop that runs its winch.
import widgets/toasts
import ./ant { Fate }
import ./attempt { Attempt }
import ./level { Level }
import ./levels
import ./own_web { OwnWeb }
import ./saved
import ./trip { Trip }
import ./units

const tick_ms = 1000.0 / F64(units.ticks_per_second)
const fast_speed = 3.0

// What the main button does.
pub type Step = start | pause | carry_on | try_again | take_over | next_web

// One of the eight, or one of My webs.
pub type Source = level(number: Int) | own(id: Int)

pub var source = Source.level(0)
var current = Attempt(levels.all[0])
pub var is_running = false
pub var is_fast = false
pub var pauses_at_knots = true
pub var followed = 0  // The ant whose route is shown.

pub live is_showing = @current.is_shown
pub live game = @current.timeline.now
live frames = @current.timeline.frames
pub live own_id: Int? = if @source is :own(id) { id } else { none }
live began_with = @current.level
live playable = if @own_id is some(id) { saved.shelf.playable(id) } else { none }

// This is none once the web has been edited or deleted, until `catch_up` has run.
pub live own_web: OwnWeb? = if @playable is some(kept) and kept.design == @began_with.design {
  kept
} else {
  none
}

// The title and par of one of My webs can change during a game.
pub live level = @own_web?.level() else @began_with
pub live is_out_of_date = @own_id is not none and @own_web is none

live next_level: Int? = if @source is :level(number) and number + 1 < levels.all.size {
  number + 1
} else {
  none
}

pub live trips = List.filled_by(@level.design.ants.size, which => Trip(@frames, which))
pub live forecast = @current.forecast(@level)

pub live has_set_par = @own_web is some(kept)
  and not kept.is_received
  and kept.chosen_par is none
  and @current.win() is some(won)
  and kept.win == won

pub live next_clamp = @game.clamp_queue.first()
pub live can_move = not @game.is_over() and not @is_showing

pub live next_step: Step = if @game.is_over() and @is_showing {
  :take_over
} else if @game.is_won() and @next_level is not none {
  :next_web
} else if @game.is_over() {
  :try_again
} else if @is_running {
  :pause
} else if @game.tick == 0 {
  :start
} else {
  :carry_on
}

// A link may have opened its web already.
task open_a_level {
  if @own_id is none { open_first_unsolved_level() }
}

fn open_first_unsolved_level() {
  open_level(levels.all.find_where(it => saved.records.standing(it) == :unsolved) else 0)
}

pub fn open_level(number: Int) { open(:level(number), levels.all[number]) }

// A draft can't be played, so one of the eight is opened instead, as it is for a deleted web.
pub fn open_own_web(id: Int) {
  if saved.shelf.playable(id) is some(kept) {
    open(:own(id), kept.level())
  } else {
    open_first_unsolved_level()
  }
}

// Gives up a game whose web has been edited or deleted, in this tab or another.
pub fn catch_up() {
  id = @own_id else return
  if not @is_out_of_date { return }
  if @playable is none and saved.shelf.webs.has(id) {
    toasts.show("Your web is a draft now, so it can't be played.")
  }

  open_own_web(id)
}

fn open(from: Source, chosen: Level) {
  @source = from
  @followed = 0
  begin(Attempt(chosen))
}

pub fn start_over() { begin(Attempt(@level)) }

pub fn show_solution() { begin(Attempt(@level, is_shown: true)) }

fn begin(take fresh: Attempt) {
  @current = fresh
  @is_running = @is_showing  // Show me starts the winch by itself.
}

pub fn follow(which: Int) { @followed = which }

pub fn go_on() {
  match @next_step {
    :start | :carry_on => @is_running = true
    :pause => pause()
    :try_again | :take_over => start_over()
    :next_web => if @next_level is some(number) { open_level(number) }
  }
}

pub fn pause() { @is_running = false }

pub fn rewind() {
  if @current.rewind() { pause() }
}

pub fn toggle_fast() { @is_fast = not @is_fast }

pub fn set_pauses_at_knots(pauses: Bool) { @pauses_at_knots = pauses }

pub fn choose_clamp(clamp: Int) { _ = @current.make(:choose(clamp)) }

pub fn move_clamp(clamp: Int, span: Int) { _ = @current.make(:clamp(clamp, span)) }

pub fn point_arrow(knot: Int, span: Int) { _ = @current.make(:arrow(knot, span)) }

task run_winch {
  run while @is_running

  var last_frame = await Window.next_frame(), owed_ms = 0.0
  loop {
    now = await Window.next_frame()

    // A hidden tab gets no frames, so a long gap counts as a short one.
    owed_ms += min(now - last_frame, 250.0) * if @is_fast { fast_speed } else { 1.0 }
    last_frame = now
    while @is_running and owed_ms >= tick_ms {
      owed_ms -= tick_ms
      play_tick()
    }
  }
}

fn play_tick() {
  fates_before = @game.ants.map(walker => walker.fate)
  @current.step()
  if @game.is_over() { pause() }

  if @is_showing { return }
  save_what_ended(fates_before)
  if @pauses_at_knots and not @game.ants_at_knots().is_empty() { pause() }
}

fn save_what_ended(fates_before: [Fate]) {
  for which, walker in @game.ants {
    if walker.fate != fates_before[which] { saved.log_trip(@level.title, @trips[which], @own_id) }
  }

  won = @current.win() else return
  match @source {
    :level(_) => saved.note_win(@level.id, won.ticks)
    :own(id) => saved.note_own_win(id, @current.level.design, won)
  }
}
