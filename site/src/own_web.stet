// One of My webs. Its par, Show me and best time are kept with the design that they were earned on,
// and only this file can change any of them.
import json { Json }
import ./design { Design }
import ./level { Level }
import ./limits
import ./replay { Win }

pub type OwnWeb {
  pub readonly title: Text,
  pub readonly design: Design,
  pub readonly win: Win? = none,  // The maker's fastest, which gives par and Show me.
  pub readonly best_ticks: Int? = none,
  pub readonly is_received: Bool = false,  // Whether it came by a link, and so has another maker.
}

pub OwnWeb is Json

// A new web, or a copy.
pub fn OwnWeb.new(title: Str, laid_out: Design) -> OwnWeb {
  claim result.title == title and result.design == laid_out and not result.is_received
  claim result.win is none and result.best_ticks is none

  OwnWeb { title, design: laid_out }
}

pub fn OwnWeb.received(title: Str, laid_out: Design, win: Win) -> OwnWeb {
  claim result.title == title and result.design == laid_out and result.is_received
  claim result.win == win and result.best_ticks is none

  OwnWeb { title, design: laid_out, win, is_received: true }
}

pub fn OwnWeb.is_playable(self) -> Bool { limits.faults(@title, @design).is_empty() }

pub fn OwnWeb.has_star(self) -> Bool {
  claim result
    == (@best_ticks is some(best) and @win is some(win) and best <= 50 * win.par_seconds())

  @best_ticks is some(best) and @level().is_within_par(best)
}

pub fn OwnWeb.retitled(self, title: Str) -> OwnWeb {
  claim result.title == title and result.design == @design and result.is_received == @is_received
  claim result.win == @win and result.best_ticks == @best_ticks

  OwnWeb { ..self, title }
}

pub fn OwnWeb.redesigned(self, laid_out: Design) -> OwnWeb {
  claim result.title == @title and result.design == laid_out
  claim if laid_out == @design {
    result == self
  } else {
    result.win is none and result.best_ticks is none
  }

  if laid_out == @design { self } else { OwnWeb(@title, laid_out) }
}

// `played` is the design that the game began with, which may have been edited since.
pub fn OwnWeb.note_win(edit self, played: Design, won: Win) {
  claim (@title, @design, @is_received) == old (@title, @design, @is_received)
  claim if played == @design {
    @best_ticks == min(won.ticks, (old @best_ticks) else won.ticks)
  } else {
    self == old self
  }

  // Only the maker changes par, and only by a faster win.
  claim {
    is_fastest = (old @win) is not some(earlier) or won.ticks < earlier.ticks
    @win == if played == @design and not @is_received and is_fastest { won } else { old @win }
  }

  if played != @design { return }
  @best_ticks = min(won.ticks, @best_ticks else won.ticks)
  if @is_received { return }
  if @win is not some(fastest) or won.ticks < fastest.ticks { @win = won }
}

pub fn OwnWeb.level(self) -> Level {
  claim result.title == @title and result.design == @design
  claim (result.par_seconds is none) == (@win is none)
  claim if @win is some(win) {
    result.par_seconds == win.par_seconds() and result.solution == :replay(win.moves)
  }

  Level {
    title: @title,
    brief: if @is_received {
      "This web came by a link. Its par and Show me are the sender's."
    } else if @win is none {
      "Win this web to set its par. Then you can send it to a friend."
    } else {
      "Par is your fastest win, and Show me replays it."
    },
    design: @design,
    par_seconds: @win?.par_seconds(),
    solution: :replay(@win?.moves else []),
  }
}
