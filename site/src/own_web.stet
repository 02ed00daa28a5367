// One of My webs. Its par, Show me and best time are kept with the design that they were earned on,
// and only this file can change any of them.
import json { Json }
import ./design { Design }
import ./level { Level }
import ./limits { Par }
import ./replay { Win }

pub type OwnWeb {
  pub readonly title: Text,
  pub readonly design: Design,
  pub readonly win: Win? = none,         // The maker's fastest, which Show me replays.
  pub readonly chosen_par: Par? = none,  // Without one, `win` gives par.
  pub readonly best_ticks: Int? = none,
  pub readonly is_received: Bool = false,  // Whether it came by a link, and so has another maker.
}
  claim @win is not none or @chosen_par is none

pub OwnWeb is Json

// A new web, or a copy.
pub fn OwnWeb.new(title: Str, laid_out: Design) -> OwnWeb {
  claim result.title == title and result.design == laid_out and not result.is_received
  claim result.win is none and result.chosen_par is none and result.best_ticks is none

  OwnWeb { title, design: laid_out }
}

pub fn OwnWeb.received(title: Str, laid_out: Design, win: Win, chosen_par: Par? = none) -> OwnWeb {
  claim result.title == title and result.design == laid_out and result.is_received
  claim result.win == win and result.chosen_par == chosen_par and result.best_ticks is none

  OwnWeb { title, design: laid_out, win, chosen_par, is_received: true }
}

pub fn OwnWeb.is_playable(self) -> Bool { limits.faults(@title, @design).is_empty() }

pub fn OwnWeb.par_seconds(self) -> Int? {
  claim (result is none) == (@win is none)
  claim if @chosen_par is some(chosen) { result == chosen } else { result == @win?.par_seconds() }

  won = try @win
  if @chosen_par is some(chosen) { Int(chosen) } else { won.par_seconds() }
}

pub fn OwnWeb.has_star(self) -> Bool {
  // The page shows its level's par.
  claim result
    == (@best_ticks is some(best) and @level().par_seconds is some(par) and best <= 50 * par)

  @best_ticks is some(best) and @level().is_within_par(best)
}

// Only a chosen par can be faster than Show me.
pub fn OwnWeb.show_me_misses_par(self) -> Bool {
  @win is some(won) and not @level().is_within_par(won.ticks)
}

pub fn OwnWeb.retitled(self, title: Str) -> OwnWeb {
  claim result.title == title and result.design == @design and result.is_received == @is_received
  claim result.win == @win and result.chosen_par == @chosen_par and result.best_ticks == @best_ticks

  OwnWeb { ..self, title }
}

// Only its maker can choose a web's par, and only once they've won it.
pub fn OwnWeb.with_par(self, chosen_par: Par?) -> OwnWeb {
  claim result.title == @title and result.design == @design and result.is_received == @is_received
  claim result.win == @win and result.best_ticks == @best_ticks
  claim result.chosen_par == if @win is none or @is_received { @chosen_par } else { chosen_par }

  if @win is none or @is_received { self } else { OwnWeb { ..self, chosen_par } }
}

pub fn OwnWeb.redesigned(self, laid_out: Design) -> OwnWeb {
  claim result.title == @title and result.design == laid_out
  claim if laid_out == @design {
    result == self
  } else {
    result.win is none and result.chosen_par is none and result.best_ticks is none
  }

  if laid_out == @design { self } else { OwnWeb(@title, laid_out) }
}

// `played` is the design that the game began with, which may have been edited since.
pub fn OwnWeb.note_win(edit self, played: Design, won: Win) {
  claim (@title, @design, @is_received) == old (@title, @design, @is_received)
  claim @chosen_par == old @chosen_par
  claim if played == @design {
    @best_ticks == min(won.ticks, (old @best_ticks) else won.ticks)
  } else {
    self == old self
  }

  // Only the maker changes Show me and the par that it gives, and only by a faster win.
  claim {
    is_fastest = (old @win) is not some(earlier) or won.ticks < earlier.ticks
    @win == if played == @design and not @is_received and is_fastest { won } else { old @win }
  }

  if played != @design { return }
  @best_ticks = min(won.ticks, @best_ticks else won.ticks)
  if @is_received { return }
  if @win is not some(fastest) or won.ticks < fastest.ticks { @win = won }
}

pub fn OwnWeb.level(self) -> Level {
  claim result.title == @title and result.design == @design
  claim result.par_seconds == @par_seconds()
  claim if @win is some(win) { result.solution == :replay(win.moves) }

  Level {
    title: @title,
    brief: if @is_received {
      "This web came by a link. Its par and Show me are the sender's."
    } else if @win is none {
      "Win this web to set its par. Then you can send it to a friend."
    } else if @chosen_par is not none {
      "You chose this web's par. Show me replays your best game."
    } else {
      "Par is your fastest win, and Show me replays it."
    },
    design: @design,
    par_seconds: @par_seconds(),
    solution: :replay(@win?.moves else []),
  }
}
