import random
import test_tabs { BrowserTab, css, open_tab }
import ./design { Design }
import ./drawing { ants_drawn, boxes, center, read_board }
import ./helpers { open_my_webs }
import ./layout { Shape }
import ./levels
import ./outlines { Outline, circle, gap }
import ./own_web { OwnWeb }
import ./samples { largest, random_web }

// What's drawn at this moment, apart from ants between knots.
fn faults(laid_out: Design, now: Game, shape: Shape) -> List<Text> {
  picture = Layout(laid_out.homes(), now.web.spans, shape: shape)
  seats = Perches(picture, laid_out.ants)
  guests =
    seats.crumbs.filter_map(it => it).map(footprints.crumb) + seats.waiting(now).map(footprints.ant)
  var others = footprints.knots(picture) + footprints.fixtures(picture)
  for walker in now.ants_at_knots() {
    (knot, exit) = (walker.knot(), now.web.arrows[walker.knot()])
    others.push(footprints.stand_in(picture, knot, exit))
    others.push(footprints.ant(Pose {
      at: picture.knots[knot],
      heading: picture.bearing(knot, exit),
    }))
  }

  var found = List<Text>()
  for i, guest in guests {
    if (others + guests[..i]).any(it => it.touches(guest)) {
      found.push("guest {i} is covered at tick {now.tick}, {shape.name}")
    }
  }

  found
}

fn expect_room_throughout(laid_out: Design) {
  var now = laid_out.start()
  while not now.is_over() {
    if now.tick % 500 == 0 or not now.ants_at_knots().is_empty() {
      for shape in Shape.all { expect faults(laid_out, now, shape) == [] }
    }

    now.step()
  }
}

test "no crumb or waiting ant covers another or a letter, on the eight webs or the largest" {
  for laid_out in levels.all.map(it => it.design) + [largest] { expect_room_throughout(laid_out) }
}

test "no crumb or waiting ant covers another or a letter, on a web of any shape" (seed: u32) {
  set_time_limit(120s)
  var rng = random.new(seed)
  expect_room_throughout(random_web(edit rng))
}

test "of the ants that set out together from one nest, only one stands on the knot" {
  var together = largest
  for edit plan in together.ants { plan.start = 0 }
  now = together.start()
  seats = Perches(Layout(together.homes(), now.web.spans), together.ants)
  expect seats.waiting_place(now, 0) is none and seats.waiting(now).size == 3
}

test "Moss waits clear of A's letter and of Pip, in Parting ways" with test_tabs {
  set_time_limit(120s)
  tab = open_tab("/")
  tab.resize(each(390, 1280), 800)
  tab.click("5. Parting ways")
  moss = tab.bounding_box(css(".ant.moss"))
  expect tab.texts(css(".stand-in")) == ["A"]
  expect not moss.overlaps(tab.bounding_box(css(".stand-in")))
  expect not moss.overlaps(tab.bounding_box(css(".ant.pip")))
}

// Each waiting ant and each crumb, and then each knot's letter.
fn guests_and_letters(tab: BrowserTab, width: F64) -> (List<Outline>, List<Outline>) {
  var guests = boxes(tab, ".plate", width).map(box => circle("a crumb", center(box), 21.0))
  guests.append(ants_drawn(tab))
  letters = boxes(tab, ".disc", width).map(box => circle("a letter", center(box), 19.0))
  (guests, letters)
}

test "on the largest web, every waiting ant, crumb, letter and length can be seen" with test_tabs {
  set_time_limit(120s)
  tab = open_my_webs([("Largest", largest)])
  tab.resize(each(390, 1280), 800)
  tab.click("Play Largest")
  seen = read_board(tab, OwnWeb("Largest", largest).level())
  expect seen.labels.size == 12 and seen.faults() == []

  (guests, letters) = guests_and_letters(tab, seen.size.x)
  expect guests.size == 8 and letters.size == 8
  for i, guest in guests {
    expect guest.corners.all(it => 0.0 < it.x < seen.size.x and 0.0 < it.y < seen.size.y)
    for other in guests[..i] + letters + seen.labels {
      expect (guest.name, other.name, gap(guest, other) > 0.0) == (guest.name, other.name, true)
    }
  }
}
