import random
import ./levels
import ./samples { random_web }

fn drawn_length(picture: Layout, span: Int) -> F64 {
  (from, to) = picture.ends(span)
  (to - from).length()
}

test "a span that has stretched more is drawn longer" {
  chosen = levels.all[0]
  var now = chosen.start()
  before = Layout(chosen.design.homes(), now.web.spans)
  for _ in 0..500 { now.step() }
  after = Layout(chosen.design.homes(), now.web.spans)

  // BD is soft and free, and AC is clamped.
  expect drawn_length(before, 1) < drawn_length(before, 2)
  expect drawn_length(after, 1) > 1.5 * drawn_length(after, 2)
}

test "knots stay on the board and apart, wherever the clamps are left" {
  chosen = levels.all[each(0..levels.all.size)]
  var now = chosen.start()
  first_span = each(0..4)
  for clamp in 0..now.web.clamps.size { _ = now.make(:clamp(clamp, first_span + clamp)) }
  for _ in 0..2000 { now.step() }

  shape = each(Shape.wide, Shape.upright)
  knots = Layout(chosen.design.homes(), now.web.spans, shape: shape).knots
  for i, knot in knots {
    expect 60.0 < knot.x < shape.size().x - 60.0 and 60.0 < knot.y < shape.size().y - 60.0
    for other in knots[..i] { expect (other - knot).length() > 80.0 }
  }
}

test "a web of any shape stays on the board, with its knots apart and off its spans" (seed: u32) {
  var rng = random.new(seed)
  made = random_web(edit rng)
  var now = made.start()
  while not now.is_over() { now.step() }

  for shape in Shape.all {
    picture = Layout(made.homes(), now.web.spans, shape: shape)
    expect picture.peg.knot != picture.winch.knot
    for i, knot in picture.knots {
      expect 60.0 < knot.x < shape.size().x - 60.0 and 60.0 < knot.y < shape.size().y - 60.0
      for other in picture.knots[..i] { expect (other - knot).length() > 80.0 }
      for span in 0..picture.spans.size {
        expect picture.spans[span].touches(i) or picture.distance_to(span, knot) > 50.0
      }
    }
  }
}
