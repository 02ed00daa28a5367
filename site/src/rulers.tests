// The figures on the Workshop's rulers.
import random
import test_tabs { BrowserTab, css }
import ./drawing { ants_drawn, boxes, center, numbers_in }
import ./edits
import ./footprints
import ./helpers { knot_at, open_my_webs }
import ./layout { Shape }
import ./levels
import ./outlines { circle, gap, rectangle }
import ./patch
import ./perches { Perches }
import ./samples { largest, random_web }
import ./sheet { Sheet }
import ./workshop_helpers { edit_corner }

with test_tabs

test "each figure is in line with the knots that are at its number" {
  (width, x_axis, y_axis) = each((1280, "x", "y"), (390, "y", "x"))
  tab = edit_corner(width: width)
  expect tab.texts(css(".figure")).join(",") == "x = 0,10,20,30,40,50,60,70,80,y = 0,10,20,30,40,50"

  // C is at (40, 30), which are the fifth figure and the thirteenth.
  c = knot_at(tab, "C")
  for (number, axis) in [(5, x_axis), (13, y_axis)] {
    drawn = tab.attribute(css(".figure:nth-of-type({number})"), axis)?.to_float()
    expect (drawn else 0.0).is_near(if axis == "x" { c.x } else { c.y }, 0.01)
  }
}

test "a draft that's too long to have a line across it is still drawn" {
  tab = edit_corner()
  for (control, text) in [("A's y", "60"), ("B's y", "60"), ("B's x", "9999")] {
    tab.type(control, text)
  }

  expect tab.count(css(".knot")) == 3 and not tab.texts(css(".figure")).has("y = 0")
}

test "no ant, crumb or peg is on a figure, on a web of any shape, wherever it lies" (seed: u32) {
  set_time_limit(120s)
  var rng = random.new(seed)
  var made = random_web(edit rng)
  (right, down) = (rng.below(200) - 100, rng.below(200) - 100)
  for number, knot in copy made.knots {
    made = edits.edited(made, :move_knot(number, knot.x + right, knot.y + down))
  }

  for shape in Shape.all {
    picture = Sheet(made).picture(made, shape)
    seats = Perches(picture, made.ants, is_in_play: false)
    drawn = seats.crumbs.filter_map(it => it).map(footprints.crumb)
      + seats.waits.filter_map(it => it).map(footprints.ant)
      + [patch.disc(picture.peg.end, 11.0)]
    expect picture.figures.size >= 13
    for i, piece in drawn {
      expect not (picture.figures + drawn[..i]).any(it => it.touches(piece))
    }
  }
}

// What touches a figure on the workshop's rulers. The circles are the crumbs, nests, knots and peg.
fn figure_faults(tab: BrowserTab) -> List<Text> {
  [_, _, width, _] = numbers_in(tab, ".draft-board", "viewBox") else panic("not a view box")
  var others = ants_drawn(tab)
  for box in boxes(tab, ".draft-board circle", width) {
    others.push(circle("a circle", center(box), box.width / 2.0 + 2.0))
  }

  for box in boxes(tab, ".tag", width) {
    others.push(rectangle("a label", center(box), 0.0, box.width, box.height))
  }

  texts = tab.texts(css(".figure"))
  expect texts.size >= 14
  var found = List<Text>()
  for i, box in boxes(tab, ".figure", width) {
    figure = rectangle(texts[i], center(box), 0.0, box.width, box.height)
    if box.x < 0.0 or box.y < 0.0 { found.push("{figure.name} is off the board") }
    for other in others {
      if gap(figure, other) <= 0.0 { found.push("{other.name} touches {figure.name}") }
    }

    others.push(figure)
  }

  found
}

test "every figure on the rulers can be read, in a copy of the eight or the largest" {
  set_time_limit(120s)
  tab = open_my_webs([("Largest", largest)])
  tab.click("Workshop")
  tab.click("Copy {levels.all.get(each(0..=8))?.title else "Largest"}")
  for (width, height) in [(390, 800), (1024, 768), (1280, 800)] {
    tab.resize(width, height)
    expect (width, figure_faults(tab)) == (width, [])
  }
}
