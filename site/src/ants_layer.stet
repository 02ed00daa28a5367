// The ants on the board, with their crumbs.
import ./ant { Ant }
import ./layout { Layout, Pose }
import ./design
import ./level
import ./pieces
import ./point { Point }

fn pose_of(walker: Ant, picture: Layout, arrows: [Int], tick: Int) -> Pose {
  knot = walker.knot()
  if walker.fate == :fed { return picture.beside(knot, 0) }
  if tick < walker.errand.sets_out {
    spot = picture.beside(knot, 1)
    return Pose { ..spot, heading: spot.heading + 180.0 }
  }

  at = position_of(walker, picture)
  if walker.is_on_knot() {
    return Pose { at, heading: picture.bearing(knot, arrows[knot]) }
  }

  Pose { at, heading: (picture.knots[knot] - at).angle() }
}

fn position_of(walker: Ant, picture: Layout) -> Point {
  leg = walker.legs.last() else return picture.knots[walker.errand.nest]
  behind = picture.spans[leg.span].other_end(leg.to)
  picture.knots[behind].toward(picture.knots[leg.to], walker.fraction())
}

pub view Ants(ants: [Ant], picture: Layout, arrows: [Int], tick: Int) {
  for walker in ants key walker.errand.name {
    <g class="crumb" transform={picture.beside(walker.errand.crumb, 0).at.transform()}>
      <pieces.Crumb name={walker.errand.name}/>
      if walker.fate == :fed {
        <circle class="cheer" r="24" stroke={walker.errand.name.color}/>
      }
    </g>
  }
  for walker in ants key walker.errand.name {
    name = walker.errand.name
    pose = pose_of(walker, picture, arrows, tick)
    gait = if walker.is_walking(tick) { (F64(tick) * 0.45).sin() } else { 0.0 }
    <g class="ant {name.name} {walker.fate.name}" transform={pose.at.transform(pose.heading)}>
      <pieces.AntBody name={name} gait={gait}/>
    </g>

    // An ant on a knot hides its letter, so that's written beside it.
    if walker.is_walking(tick) and walker.is_on_knot() {
      <g
        class="stand-in"
        transform={picture.stand_in(walker.knot(), arrows[walker.knot()]).transform()}
      >
        <circle r="11"/>
        <text y="5">{design.letter(walker.knot())}</text>
      </g>
    }
  }
}

// A band under the ropes that an ant has still to walk.
pub view Route(walker: Ant, stops: [Int], picture: Layout) {
  live ahead = stops[walker.legs.size..].map(knot => picture.knots[knot])
  live points = [position_of(walker, picture)] + @ahead

  if walker.fate == :hungry {
    <polyline class="route" stroke={walker.errand.name.color} points={point.listed(@points)}/>
  }
}
