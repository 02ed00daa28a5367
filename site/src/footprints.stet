// The room that each thing on the board takes up, with its outline. A size that isn't from
// sizes.stet is measured from the drawing in pieces.stet, board_parts.stet or ants_layer.stet.
import ./layout { Layout, Pose, Shape }
import ./patch { Patch, disc }
import ./point { Point }
import ./sizes

pub fn knots(picture: Layout) -> List<Patch> {
  picture.knots.map(knot => disc(knot, sizes.knot_radius))
}

pub fn ropes(picture: Layout) -> List<Patch> {
  List.filled_by(picture.spans.size, span => {
    (from, to) = picture.ends(span)
    Patch { from, to, radius: picture.thickness(span) / 2.0 + 1.25 }
  })
}

pub fn arrowhead(picture: Layout, knot: Int, exit: Int) -> Patch {
  outward = Point.at_angle(picture.bearing(knot, exit))
  center = picture.knots[knot] + outward * (picture.arrow_length(exit) - sizes.arrowhead_setback)
  disc(center, sizes.arrowhead_radius)
}

pub fn stand_in(picture: Layout, knot: Int, exit: Int) -> Patch {
  disc(picture.stand_in(knot, exit), 13.0)
}

// As much of a round piece as a knot can take presses on. The ground round each span's middle is
// left to that span and its clamp.
pub fn grip(picture: Layout, piece: Patch) -> Patch {
  var radius = piece.radius
  for span in 0..picture.spans.size {
    radius = min(radius, (picture.middle(span) - piece.from).length() - sizes.clamp_reach)
  }

  disc(piece.from, radius)
}

pub fn clamp(picture: Layout, span: Int, has_ring: Bool) -> Patch {
  disc(picture.middle(span), if has_ring { 24.0 } else { 19.0 })
}

pub fn crumb(pose: Pose) -> Patch { disc(pose.at, 21.0) }

pub fn ant(pose: Pose) -> Patch {
  half = Point.at_angle(pose.heading) * 10.0
  Patch { from: pose.at - half, to: pose.at + half, radius: 20.0 }
}

// An ant on a knot can face any way.
pub fn standing_ant(picture: Layout, knot: Int) -> Patch { disc(picture.knots[knot], 30.0) }

// A figure on a ruler, with some air around it. Its size is in draft_board.css.
pub fn figure(text: Str, center: Point, shape: Shape) -> Patch {
  em = 0.85 * shape.lettering
  half = Point { x: em * (0.28 * F64(text.size) - 0.4) }
  Patch { from: center - half, to: center + half, radius: 0.8 * em }
}

// The board's edges, the clock in its corner, any rulers, and the peg and the winch with its rate.
pub fn fixtures(picture: Layout) -> List<Patch> {
  size = picture.shape.size()
  corners = [Point {}, Point { x: size.x }, size, Point { y: size.y }]
  rate = picture.winch.end + picture.shape.winch_figure() - Point { y: 5.0 }
  List.filled_by(4, i => Patch { from: corners[i], to: corners[(i + 1) % 4] }) + picture.figures + [
    Patch {
      from: Point { x: size.x - 88.0, y: 20.0 },
      to: Point { x: size.x, y: 20.0 },
      radius: 24.0,
    },
    disc(picture.peg.end, 11.0),
    disc(picture.winch.end, 51.0),
    Patch { from: rate - Point { x: 36.0 }, to: rate + Point { x: 36.0 }, radius: 14.0 },
  ]
}
