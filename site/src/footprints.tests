import random
import ./design { Design }
import ./levels
import ./outlines { Outline, circle, gap, rectangle, turned }
import ./samples { kite, largest, random_web }

// Any span may be clamped, and any arrow may point along any of its knot's spans.
fn crowded_clamps(picture: Layout) -> List<Text> {
  var others = List<Outline>(), found = List<Text>()
  for knot, at in picture.knots {
    exits = picture.spans_at(knot)
    others.push(circle("the ground that turns knot {knot}", at, 32.0))
    for exit in exits {
      others.push(circle("knot {knot}'s letter", stand_in(picture, knot, exit).from, 11.0))
      if exits.size == 1 { continue }
      (center, angle) = (arrowhead(picture, knot, exit).from, picture.bearing(knot, exit))
      head =
        turned("knot {knot}'s arrow", center, angle, [(-4.5, -14.0), (14.5, 0.0), (-4.5, 14.0)])
      others.push(Outline { ..head, radius: 1.0 })
    }
  }

  for span in 0..picture.spans.size {
    jaw = rectangle("span {span}'s clamp", picture.middle(span), picture.slant(span), 28.2, 30.2)
    for other in others {
      if gap(jaw, other) <= 0.0 { found.push("{other.name} touches {jaw.name}") }
    }

    others.push(jaw)
  }

  found
}

// Long waits between a few moves pull a web furthest out of shape.
fn expect_clear_clamps(edit rng: random.Rng, laid_out: Design) {
  var now = laid_out.start()
  loop {
    for shape in Shape.all {
      expect crowded_clamps(Layout(laid_out.homes(), now.web.spans, shape: shape)) == []
    }

    if now.is_over() { return }
    for clamp in 0..now.web.clamps.size {
      _ = now.make(:clamp(clamp, rng.below(laid_out.spans.size)))
    }

    for _ in 0..rng.below(3000) {
      if not now.is_over() { now.step() }
    }
  }
}

test "no knot, arrow or other clamp touches a clamp, on any web, whatever is moved" (seed: u32) {
  set_time_limit(120s)
  var rng = random.new(seed)
  known = levels.all.map(it => it.design) + [kite, largest]
  for laid_out in [known[rng.below(known.size)], random_web(edit rng)] {
    expect_clear_clamps(edit rng, laid_out)
  }
}
