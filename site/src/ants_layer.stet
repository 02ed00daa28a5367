// The ants on the board, with their crumbs.
import ./ant { Ant }
import ./layout { Layout }
import ./pieces
import ./point { Point }

// How far from its knot a crumb lies, or an ant waits.
const aside = 47.0

data Pose { at: Point, heading: F64 }

// A place beside a knot, facing away from it. Crumbs get the widest gap between the ropes, and
// ants that are waiting get the next.
fn beside(picture: Layout, knot: Int, rank: Int) -> Pose {
  gaps = picture.gaps_at(knot)
  heading = gaps[min(rank, gaps.size - 1)]
  Pose { at: picture.knots[knot] + Point.at_angle(heading) * aside, heading }
}

fn pose_of(walker: Ant, picture: Layout, arrows: [Int], tick: Int) -> Pose {
  knot = walker.knot()
  if walker.fate == :fed { return beside(picture, knot, 0) }
  if tick < walker.errand.sets_out {
    spot = beside(picture, knot, 1)
    return Pose { ..spot, heading: spot.heading + 180.0 }
  }

  ahead = picture.knots[knot]
  if walker.is_on_knot() {
    return Pose { at: ahead, heading: picture.bearing(knot, arrows[knot]) }
  }

  leg = walker.legs.last() else panic("an ant that's between knots has no leg")
  behind = picture.knots[picture.spans[leg.span].other_end(knot)]
  Pose { at: behind.toward(ahead, walker.fraction()), heading: (ahead - behind).angle() }
}

pub view Ants(ants: [Ant], picture: Layout, arrows: [Int], tick: Int) {
  for walker in ants key walker.errand.name {
    <g class="crumb" transform={beside(picture, walker.errand.crumb, 0).at.transform()}>
      <pieces.Crumb name={walker.errand.name}/>
    </g>
  }
  for walker in ants key walker.errand.name {
    name = walker.errand.name
    pose = pose_of(walker, picture, arrows, tick)
    gait = if walker.is_walking(tick) { (F64(tick) * 0.45).sin() } else { 0.0 }
    <g class="ant {name.name} {walker.fate.name}" transform={pose.at.transform(pose.heading)}>
      <pieces.AntBody name={name} gait={gait}/>
    </g>
  }
}
