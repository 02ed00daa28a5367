// One moment of a game: the web, the ants on it, and the winch that pulls at every tick.
import ./ant { Ant, Errand }
import ./web { Web }

// What the player can do.
pub type Move = clamp(clamp: Int, span: Int) | arrow(knot: Int, span: Int)

pub type Game {
  pub readonly web: Web,
  pub readonly ants: List<Ant>,
  pub readonly pull: Size,  // How much longer the winch makes the web at each tick.
  pub readonly tick: Int = 0,
}

pub fn Game.new(take web: Web, errands: [Errand], pull: Size) -> Game {
  Game { web, ants: errands.map(errand => Ant(errand)), pull }
}

pub fn Game.hungry_count(self) -> Int { @ants.count(walker => walker.fate == :hungry) }

pub fn Game.is_over(self) -> Bool { @hungry_count() == 0 }

pub fn Game.fed_count(self) -> Int { @ants.count(walker => walker.fate == :fed) }

pub fn Game.is_won(self) -> Bool { @fed_count() == @ants.size }

// The ants that are about to follow an arrow, from their nest or from a knot on the way.
pub fn Game.ants_at_knots(self) -> List<Ant> {
  @ants.filter(walker => walker.is_walking(@tick) and walker.is_on_knot())
}

// Plays one tick: the winch pulls, and then each ant takes a stride.
pub fn Game.step(edit self) {
  claim web.is_stretched(old @web, @web, @pull)
  claim @pull == old @pull and @tick == old @tick + 1 and @ants.size == old @ants.size

  // The stretch changes no ant's fraction. Only its own stride does, if it takes one.
  claim every i, before in old @ants {
    if before.is_walking(old @tick) {
      ant.has_taken_a_stride(before, @ants[i], @web)
    } else {
      @ants[i] == before
    }
  }

  @web.stretch(@pull)
  for edit walker in @ants { walker.walk(@web, @tick) }
  @tick += 1
}

// Returns false, and changes nothing, if the move isn't allowed.
pub fn Game.make(edit self, move: Move) -> Bool {
  claim result or identical(self, old self)
  claim @web.clamps.size == old @web.clamps.size

  // No move shortens a span, shifts an ant or holds back the winch.
  claim @web.spans == old @web.spans and @ants == old @ants
  claim @pull == old @pull and @tick == old @tick

  if @is_over() { return false }
  match move {
    :clamp(clamp, span) => @web.move_clamp(clamp, span)
    :arrow(knot, span) => @web.point_arrow(knot, span)
  }
}
