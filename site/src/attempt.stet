// One go at a web, by the player or by Show me. The page keeps its game in one of
// these, so a game can't be parted from its level or its timeline.
import ./game { Game, Move }
import ./level { Level }
import ./outcome { Outcome }
import ./replay { Run, TimedMove, Win }
import ./timeline { Timeline }

pub type Attempt {
  pub readonly level: Level,    // As it was when the attempt began.
  pub readonly is_shown: Bool,  // Whether the level's own solution is making the moves.
  pub readonly timeline: Timeline,
  pub readonly moves: List<TimedMove> = [],  // The player's, apart from those that were undone.
}
  // Its first moment is the start of its own level, apart from any moves that were made then.
  claim game.is_rearranged(@level.start(), @timeline.moments[0])

  // Show me makes a list of timed moves just as a replay of them does.
  claim if @is_shown and @level.solution is :replay(listed) {
    replay.are_replayed(@timeline.moments[..@timeline.now.tick + 1], @level.start(), listed)
  }

// Show me ends in the very win that it was given, however it was paused or taken back on the way.
pub proof fn shows_the_win(shown: Attempt, won: Win) {
  require shown.is_shown and shown.level.solution == :replay(won.moves)
  require won.is_true_of(shown.level.start())

  spec now = shown.timeline.now
  claim now.tick <= won.ticks and now.is_over() == (now.tick == won.ticks)
  claim if now.is_over() { now.is_won() }

  spec seen = shown.timeline.moments[..now.tick + 1]
  spec (start, tick) = (shown.level.start(), min(now.tick, won.ticks))
  prove every run: Run {
    if won.is_run(run, start) { run.moments[tick] == seen[tick] }
  } by {
    if won.is_run(run, start) {
      replay.replays_agree(run.moments, seen, start, won.moves, tick)
    }
  }
}

// The brief's three rules, of whatever game the page has, however it came by it.
pub proof fn keeps_the_rules(tried: Attempt) {
  spec first = tried.level.start()
  spec now = tried.timeline.now
  spec moments = tried.timeline.moments

  // Every change to an ant or a length has come from a tick, and so from a stride or a fair share.
  claim game.is_rearranged(first, moments[0]) and moments[now.tick] == now
  claim every tick in 0..now.tick { game.follows(moments[tick], moments[tick + 1]) }

  // None of the pull has been lost or taken twice.
  claim now.web.total_length() == first.web.total_length() + now.tick * first.pull

  // It has just the clamps that its level gives, each on a span of its own, and a span is free.
  claim now.web.clamps.size == first.web.clamps.size
  claim every clamp, span in now.web.clamps {
    0 <= span < now.web.spans.size and not now.web.clamps[..clamp].has(span)
  }

  claim any span in 0..now.web.spans.size { not now.web.clamps.has(span) }

  timeline.adds_up(moments, now.tick)
}

pub fn Attempt.new(chosen: Level, is_shown: Bool = false) -> Attempt {
  claim result.level == chosen and result.is_shown == is_shown
  claim result.timeline.now.tick == 0
  claim is_shown or result.timeline.now == chosen.start()

  var played = Timeline(chosen.start())
  if is_shown { played.make_all(chosen.moves_due(played.now)) }
  Attempt { level: chosen, is_shown, timeline: played }
}

// How the player's game will end, if they make no more moves.
// Par is taken from `played`, since a maker's win changes it during the attempt.
pub fn Attempt.forecast(self, played: Level) -> Outcome? {
  claim (result is none) == (@is_shown or @timeline.now.is_over())

  if @is_shown or @timeline.now.is_over() { return none }
  outcome.of(@timeline.end(), played)
}

// The player's win, once they have one.
pub fn Attempt.win(self) -> Win? {
  claim (result is none) == (@is_shown or not @timeline.now.is_won())
  claim if result is some(won) { won.ticks == @timeline.now.tick and won.moves == @moves }

  if @is_shown or not @timeline.now.is_won() { return none }
  Win { moves: @moves, ticks: @timeline.now.tick }
}

pub fn Attempt.step(edit self) {
  spec before = old @timeline.now
  claim @level == old @level and @is_shown == old @is_shown
  claim @timeline.moments[..@timeline.now.tick] == (old @timeline.moments)[..@timeline.now.tick]
  claim @moves == old @moves
  claim @timeline.now.tick == if before.is_over() { before.tick } else { before.tick + 1 }

  // Only Show me makes moves by itself.
  claim @is_shown or before.is_over() or game.is_next_tick(before, @timeline.now)

  // A tick never changes the forecast, and the one that ends the game makes it come true.
  claim every played: Level {
    if (old self).forecast(played) is some(said) {
      if @timeline.now.is_over() {
        outcome.of(@timeline.now, played) == said
      } else {
        @forecast(played) == said
      }
    }
  }

  if @timeline.now.is_over() { return }
  @timeline.step()
  if @is_shown { @timeline.make_all(@level.moves_due(@timeline.now)) }
}

// A move of the player's. Returns false, and changes nothing, if it isn't allowed.
pub fn Attempt.make(edit self, move: Move) -> Bool {
  claim @level == old @level and @is_shown == old @is_shown
  claim result == (not @is_shown and old @timeline.now.allows(move))
  claim if result {
    game.is_moved(old @timeline.now, @timeline.now, move)
  } else {
    identical(self, old self)
  }

  claim if result {
    @moves == old @moves + [TimedMove { tick: @timeline.now.tick, move }]
  }

  if @is_shown or not @timeline.make(move) { return false }
  @moves.push(TimedMove { tick: @timeline.now.tick, move })
  true
}

// Back a knot. Returns false, and changes nothing, if there's no knot to go back to.
pub fn Attempt.rewind(edit self) -> Bool {
  claim @level == old @level and @is_shown == old @is_shown
  claim result == old @timeline.has_passed_a_knot()
  claim if result {
    timeline.is_rewound(old @timeline, @timeline)
  } else {
    identical(self, old self)
  }

  claim if result {
    @moves == (old @moves).filter(it => it.tick <= @timeline.now.tick)
  }

  if not @timeline.rewind() { return false }
  turn = @timeline.now.tick
  @moves = @moves.filter(it => it.tick <= turn)
  true
}
