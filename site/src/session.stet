// The game that's being played, and the loop that runs its winch.
import ./levels
import ./units

const tick_ms = 1000.0 / F64(units.ticks_per_second)

pub var level_number = 0
pub var game = levels.all[0].start()
pub var is_running = false

pub live level = levels.all[@level_number]

pub fn open_level(number: Int) {
  @level_number = number
  @game = levels.all[number].start()
  @is_running = false
}

pub fn start_over() { open_level(@level_number) }

pub fn toggle_winch() { @is_running = not @is_running and not @game.is_over() }

task run_winch {
  run while @is_running

  var last_frame = await Window.next_frame(), owed_ms = 0.0
  loop {
    now = await Window.next_frame()

    // A hidden tab gets no frames, so a long gap counts as a short one.
    owed_ms += min(now - last_frame, 250.0)
    last_frame = now
    while @is_running and owed_ms >= tick_ms {
      owed_ms -= tick_ms
      play_tick()
    }
  }
}

fn play_tick() {
  @game.step()
  if @game.is_over() { @is_running = false }
}
