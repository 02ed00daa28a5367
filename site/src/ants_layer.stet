// The ants on the board, with their crumbs.
import ./ant { Ant }
import ./design
import ./game { Game }
import ./layout { Layout, Pose }
import ./perches { Perches }
import ./pieces
import ./point { Point }
import ./sizes

fn crumb_of(seats: Perches, which: Int) -> Pose {
  seats.crumbs[which] else panic("an ant in play has no crumb")
}

fn pose_of(now: Game, which: Int, picture: Layout, seats: Perches) -> Pose {
  walker = now.ants[which]
  knot = walker.knot()
  if walker.fate == :fed { return crumb_of(seats, which) }
  if seats.waiting_place(now, which) is some(spot) {
    return Pose { ..spot, heading: spot.heading + 180.0 }
  }

  at = position_of(walker, picture)
  if walker.is_on_knot() {
    return Pose { at, heading: picture.bearing(knot, now.web.arrows[knot]) }
  }

  Pose { at, heading: (picture.knots[knot] - at).angle() }
}

fn position_of(walker: Ant, picture: Layout) -> Point {
  leg = walker.legs.last() else return picture.knots[walker.errand.nest]
  behind = picture.spans[leg.span].other_end(leg.to)
  picture.knots[behind].toward(picture.knots[leg.to], walker.fraction())
}

// Whether an ant or a crumb reaches a clamp that's here. A crumb is given as much room as an ant.
pub fn covers(now: Game, picture: Layout, seats: Perches, clamp: Point) -> Bool {
  any which in 0..now.ants.size {
    poses = [pose_of(now, which, picture, seats), crumb_of(seats, which)]
    poses.any(pose => (pose.at - clamp).length() < sizes.ant_half_length + sizes.clamp_half_length)
  }
}

pub view Ants(now: Game, picture: Layout, seats: Perches) {
  for which, walker in now.ants key walker.errand.name {
    <g class="crumb" transform={crumb_of(seats, which).at.transform()}>
      <pieces.Crumb name={walker.errand.name}/>
      if walker.fate == :fed {
        <circle class="cheer" r="24" stroke={walker.errand.name.color}/>
      }
    </g>
  }
  for which, walker in now.ants key walker.errand.name {
    name = walker.errand.name
    pose = pose_of(now, which, picture, seats)
    gait = if walker.is_walking(now.tick) { (F64(now.tick) * 0.45).sin() } else { 0.0 }
    <g class="ant {name.name} {walker.fate.name}" transform={pose.at.transform(pose.heading)}>
      <pieces.AntBody name={name} gait={gait}/>
    </g>
  }

  for knot, exit in now.web.arrows key knot {
    if perches.has_stand_in(now, knot) {
      <g class="stand-in" transform={picture.stand_in(knot, exit).transform()}>
        <circle r="11"/>
        <text y="5">{design.letter(knot)}</text>
      </g>
    }
  }
}

// A band under the ropes that an ant has still to walk.
pub view Route(walker: Ant, stops: [Int], picture: Layout) {
  live ahead = stops[walker.legs.size..].map(knot => picture.knots[knot])
  live points = [position_of(walker, picture)] + @ahead

  if walker.fate == :hungry {
    <polyline class="route" stroke={walker.errand.name.color} points={point.listed(@points)}/>
  }
}
