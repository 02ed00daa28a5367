// Where each crumb lies and each ant waits, so that none covers another or a knot's letter. Room is
// kept for wherever the arrows and clamps could be, so that no move shifts any of them.
import ./design { AntPlan }
import ./footprints
import ./game { Game }
import ./layout { Layout, Pose }
import ./patch { Patch }
import ./point { Point }

// Each list is in the order of the ants, and each pose faces away from its knot. An ant that never
// waits has none, and nor has a draft's missing nest or crumb.
pub data Perches { crumbs: List<Pose?>, waits: List<Pose?> }

// How far a perch may be from its knot.
const distances = [47.0, 53.0, 61.0, 69.0, 78.0, 90.0, 104.0, 120.0, 140.0, 170.0, 210.0]

// How far a crumb or an ant reaches from its middle, with a little to spare.
const longest_reach = 31.0

// If the middle of no gap between the ropes will do, it's this many degrees round from the widest.
const turns = List.filled_by(36, step => 10.0 * F64(step) - 170.0).sorted_by(turn => turn.abs())

// What's wrong with a spot, from the least to the worst.
type Flaw = nothing | on_a_piece | on_a_rope | astray | covering

// What a perch mustn't cover, and what it would rather not.
data Surroundings { keep_clear: List<Patch>, ropes: List<Patch>, pieces: List<Patch> }

// In the workshop every ant waits, so none stands on a knot.
pub fn Perches.new(picture: Layout, ants: [AntPlan], is_in_play: Bool = true) -> Perches {
  var around = surroundings(picture, if is_in_play { ants } else { [] })
  var crumbs = List<Pose?>(), waits = List<Pose?>()
  for plan in ants {
    crumbs.push(plan.crumb.map(knot => around.settle(picture, knot, footprints.crumb)))
  }

  for which, plan in ants {
    is_first_out = plan.start == 0
      and not ants[..which].any(other => other.start == 0 and other.nest == plan.nest)
    nest = if is_in_play and is_first_out { none } else { plan.nest }
    waits.push(nest.map(knot => around.settle(picture, knot, footprints.ant)))
  }

  Perches { crumbs, waits }
}

fn surroundings(picture: Layout, ants: [AntPlan]) -> Surroundings {
  var keep_clear = footprints.knots(picture) + footprints.fixtures(picture)
  var pieces = List.filled_by(picture.spans.size, span => footprints.clamp(picture, span, true))
  for knot in 0..picture.knots.size {
    exits = picture.spans_at(knot)
    if exits.size > 1 {
      pieces.append(exits.map(exit => footprints.arrowhead(picture, knot, exit)))
    }

    // No ant stands on its own crumb's knot, since it's fed there.
    if ants.any(plan => plan.crumb != knot) {
      keep_clear.push(footprints.standing_ant(picture, knot))
      keep_clear.append(exits.map(exit => footprints.stand_in(picture, knot, exit)))

      // A letter is easier to read with some air around it.
      pieces.append(exits.map(exit => patch.disc(picture.stand_in(knot, exit), 24.0)))
    }
  }

  Surroundings { keep_clear, ropes: footprints.ropes(picture), pieces }
}

// Takes the nearest of the spots that have the least wrong with them.
fn Surroundings.settle(
  edit self,
  picture: Layout,
  knot: Int,
  footprint: fn(Pose) -> Patch,
) -> Pose {
  (home, gaps) = (picture.knots[knot], picture.gaps_at(knot))
  headings = gaps + turns.map(turn => (gaps.first() else 0.0) + turn)
  var best = Pose { at: home + Point.at_angle(headings[0]) * distances[0], heading: headings[0] }
  var least = Flaw.covering
  for distance in distances {
    if least == :nothing { break }
    near = @within(patch.disc(home, distance + longest_reach))
    for heading in headings {
      if least == :nothing { break }
      pose = Pose { at: home + Point.at_angle(heading) * distance, heading }
      flaw = near.flaw(picture, pose.at, distance, footprint(pose))
      if Int(flaw) < Int(least) {
        best = pose
        least = flaw
      }
    }
  }

  @keep_clear.push(footprint(best))
  best
}

fn Surroundings.within(self, area: Patch) -> Surroundings {
  Surroundings {
    keep_clear: @keep_clear.filter(it => it.touches(area)),
    ropes: @ropes.filter(it => it.touches(area)),
    pieces: @pieces.filter(it => it.touches(area)),
  }
}

// A spot is astray if it's nearer to another knot than to its own.
fn Surroundings.flaw(self, picture: Layout, at: Point, distance: F64, room: Patch) -> Flaw {
  size = picture.shape.size()
  is_on_board = 0.0 < at.x < size.x and 0.0 < at.y < size.y
  if not is_on_board or @keep_clear.any(it => it.touches(room)) { return :covering }
  if picture.knots.any(knot => (knot - at).length() < distance - 1.0) { return :astray }
  if @ropes.any(it => it.touches(room)) { return :on_a_rope }
  if @pieces.any(it => it.touches(room)) { :on_a_piece } else { :nothing }
}

// The waiting place of an ant that hasn't left its nest. One whose time has come steps onto the
// knot, unless that's taken.
pub fn Perches.waiting_place(self, now: Game, which: Int) -> Pose? {
  walker = now.ants[which]
  if not walker.legs.is_empty() { return none }
  is_taken = any other, rival in now.ants {
    rival.is_walking(now.tick)
      and rival.is_on_knot()
      and rival.knot() == walker.knot()
      and (other < which or not rival.legs.is_empty())
  }

  if walker.is_walking(now.tick) and not is_taken { none } else { @waits[which] }
}

pub fn Perches.waiting(self, now: Game) -> List<Pose> {
  List.filled_by(now.ants.size, which => @waiting_place(now, which)).filter_map(it => it)
}

// An ant that stands on a knot hides its letter, so a stand-in is written beside it.
pub fn has_stand_in(now: Game, knot: Int) -> Bool {
  now.ants_at_knots().any(walker => walker.knot() == knot)
}
