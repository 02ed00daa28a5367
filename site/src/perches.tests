import random
import ./design { Design }
import ./layout { Shape }
import ./levels
import ./samples { largest, random_web }

// What's drawn at this moment, apart from ants between knots.
fn faults(laid_out: Design, now: Game, shape: Shape) -> List<Text> {
  picture = Layout(laid_out.homes(), now.web.spans, shape: shape)
  seats = Perches(picture, laid_out.ants)
  guests =
    seats.crumbs.filter_map(it => it).map(footprints.crumb) + seats.waiting(now).map(footprints.ant)
  var others = footprints.knots(picture) + footprints.fixtures(picture)
  for walker in now.ants_at_knots() {
    (knot, exit) = (walker.knot(), now.web.arrows[walker.knot()])
    others.push(footprints.stand_in(picture, knot, exit))
    others.push(footprints.ant(Pose {
      at: picture.knots[knot],
      heading: picture.bearing(knot, exit),
    }))
  }

  var found = List<Text>()
  for i, guest in guests {
    if (others + guests[..i]).any(it => it.touches(guest)) {
      found.push("guest {i} is covered at tick {now.tick}, {shape.name}")
    }
  }

  found
}

fn expect_room_throughout(laid_out: Design) {
  var now = laid_out.start()
  while not now.is_over() {
    if now.tick % 500 == 0 or not now.ants_at_knots().is_empty() {
      for shape in Shape.all { expect faults(laid_out, now, shape) == [] }
    }

    now.step()
  }
}

test "no crumb or waiting ant covers another or a letter, on the eight webs or the largest" {
  for laid_out in levels.all.map(it => it.design) + [largest] { expect_room_throughout(laid_out) }
}

test "no crumb or waiting ant covers another or a letter, on a web of any shape" (seed: u32) {
  set_time_limit(120s)
  var rng = random.new(seed)
  expect_room_throughout(random_web(edit rng))
}

test "of the ants that set out together from one nest, only one stands on the knot" {
  var together = largest
  for edit walker in together.ants { walker.start = 0 }
  now = together.start()
  seats = Perches(Layout(together.homes(), now.web.spans), together.ants)
  expect seats.waiting_place(now, 0) is none and seats.waiting(now).size == 3
}
