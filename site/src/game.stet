// One moment of a game: the web, the ants on it, and the winch that pulls at every tick.
import ./ant { Ant, Errand }
import ./web { Web }

// What the player can do.
pub type Move = clamp(clamp: Int, span: Int) | arrow(knot: Int, span: Int) | choose(clamp: Int)

pub type Game {
  pub readonly web: Web,
  pub readonly ants: List<Ant>,
  pub readonly pull: Size,  // How much longer the winch makes the web at each tick.
  pub readonly tick: Int = 0,

  // The first of these clamps is ringed, and it's the one that a press on a free span moves.
  pub readonly clamp_queue: List<Int>,
}
  claim @tick >= 0

  // No clamp ever drops out of the queue, and the ring is never on a clamp that isn't there.
  claim every clamp in 0..@web.clamps.size { @clamp_queue.has(clamp) }
  claim every clamp in @clamp_queue { 0 <= clamp < @web.clamps.size }

  // No ant walks on after its strength has run out, and none gives up while it has some left.
  claim every walker in @ants {
    is_spent = @tick >= walker.errand.sets_out + walker.errand.stamina
    walker.fate != if is_spent { :hungry } else { :gave_up }
  }

pub fn Game.new(take web: Web, errands: [Errand], pull: Size) -> Game {
  claim result.web == web and result.pull == pull and result.tick == 0
  claim result.ants.size == errands.size

  // Each ant starts hungry, at its nest.
  claim every i, walker in result.ants {
    walker.errand == errands[i]
      and walker.fate == :hungry
      and walker.legs.is_empty()
      and walker.covered == ant.whole
  }

  clamp_queue = List.filled_by(web.clamps.size, clamp => Int(clamp))
  Game { web, ants: errands.map(errand => Ant(errand)), pull, clamp_queue }
}

pub fn Game.hungry_count(self) -> Int { @ants.count(walker => walker.fate == :hungry) }

pub fn Game.is_over(self) -> Bool {
  claim result == every walker in @ants { walker.fate == :fed or walker.fate == :gave_up }

  @hungry_count() == 0
}

pub fn Game.fed_count(self) -> Int { @ants.count(walker => walker.fate == :fed) }

pub fn Game.is_won(self) -> Bool {
  claim result == every walker in @ants { walker.fate == :fed }

  // No game is won while an ant is anywhere but on its own crumb's knot.
  claim if result {
    every walker in @ants {
      walker.covered == ant.whole and walker.knot() == walker.errand.crumb
    }
  }

  @fed_count() == @ants.size
}

pub spec fn Game.has_ant_at_knot(self) -> Bool {
  any walker in @ants {
    walker.fate == :hungry and walker.errand.sets_out <= @tick and walker.covered == ant.whole
  }
}

// The ants that are about to follow an arrow, from their nest or from a knot on the way.
pub fn Game.ants_at_knots(self) -> List<Ant> {
  claim result.is_empty() == not @has_ant_at_knot()

  @ants.filter(walker => walker.is_walking(@tick) and walker.is_on_knot())
}

// Whether `after` is one tick on from `before`, with no move between. The stretch changes no ant's
// fraction. Only its own stride does, if it takes one.
pub spec fn is_next_tick(before: Game, after: Game) -> Bool {
  web.is_stretched(before.web, after.web, before.pull)
    and after.pull == before.pull
    and after.tick == before.tick + 1
    and after.clamp_queue == before.clamp_queue
    and after.ants.size == before.ants.size
    and every i, walker in before.ants {
      ant.has_played_a_tick(walker, after.ants[i], after.web, before.tick)
    }
}

// The rules have no chance in them.
pub proof fn has_one_next_tick(before: Game, one: Game, other: Game) {
  require is_next_tick(before, one) and is_next_tick(before, other)
  claim one == other
}

// Plays one tick: the winch pulls, and then each ant takes a stride.
pub fn Game.step(edit self) {
  claim is_next_tick(old self, self)

  @web.stretch(@pull)
  for edit walker in @ants { walker.walk(@web, @tick) }
  @tick += 1
}

// Until the game is over, any clamp can be chosen or go to any free span, and any arrow can point
// along any of its knot's spans.
pub spec fn Game.allows(self, move: Move) -> Bool {
  not @is_over() and match move {
    :clamp(clamp, span) =>
      0 <= clamp < @web.clamps.size and 0 <= span < @web.spans.size and not @web.clamps.has(span)
    :arrow(knot, span) => 0 <= knot < @web.arrows.size
      and 0 <= span < @web.spans.size
      and (@web.spans[span].from == knot or @web.spans[span].to == knot)
    :choose(clamp) => 0 <= clamp < @web.clamps.size
  }
}

// Whether two games differ only in their clamps, ring and arrows. No move adds or removes a
// clamp, shortens a span, shifts an ant or holds back the winch.
pub spec fn is_rearranged(before: Game, after: Game) -> Bool {
  after.web.clamps.size == before.web.clamps.size
    and after.web.arrows.size == before.web.arrows.size
    and after.web.spans == before.web.spans
    and after.ants == before.ants
    and after.pull == before.pull
    and after.tick == before.tick
}

// Whether `after` is `before` with this move made, and nothing else.
pub spec fn is_moved(before: Game, after: Game, move: Move) -> Bool {
  is_rearranged(before, after)
    and every clamp, held in before.web.clamps {
      after.web.clamps[clamp] == if move is :clamp(it, span) and it == clamp { span } else { held }
    }
    and every knot, exit in before.web.arrows {
      after.web.arrows[knot] == if move is :arrow(it, span) and it == knot { span } else { exit }
    }
    and after.clamp_queue == match move {
      :clamp(moved, _) => before.clamp_queue.filter(other => other != moved) + [moved]
      :arrow(_, _) => before.clamp_queue
      :choose(chosen) => [chosen] + before.clamp_queue.filter(other => other != chosen)
    }
}

// Returns false, and changes nothing, if the move isn't allowed.
pub fn Game.make(edit self, move: Move) -> Bool {
  claim result == old @allows(move)
  claim if result { is_moved(old self, self, move) } else { identical(self, old self) }

  if @is_over() { return false }
  match move {
    :clamp(clamp, span) => {
      if not @web.move_clamp(clamp, span) { return false }
      @clamp_queue = @clamp_queue.filter(other => other != clamp) + [clamp]
      true
    }
    :arrow(knot, span) => @web.point_arrow(knot, span)
    :choose(clamp) => {
      if not (0 <= clamp < @web.clamps.size) { return false }
      @clamp_queue = [clamp] + @clamp_queue.filter(other => other != clamp)
      true
    }
  }
}

// Makes those of the moves that are allowed, in order. Returns false if any wasn't.
pub fn Game.make_all(edit self, moves: [Move]) -> Bool {
  claim is_rearranged(old self, self)

  var are_allowed = true
  for move in moves {
    if not @make(move) { are_allowed = false }
  }

  are_allowed
}

// The game once those of the moves that are allowed have been made.
pub fn Game.after(self, moves: [Move]) -> Game {
  claim is_rearranged(self, result)

  var moved = self
  _ = moved.make_all(moves)
  moved
}

// Whether `after` comes from `before` by one tick, and then any moves.
pub spec fn follows(before: Game, after: Game) -> Bool {
  any ticked: Game {
    is_next_tick(before, ticked) and is_rearranged(ticked, after)
  }
}
