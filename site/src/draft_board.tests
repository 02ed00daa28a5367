import random
import test_tabs { BrowserTab, css }
import ./footprints
import ./helpers { knot_at, outlooks }
import ./layout { Shape }
import ./patch
import ./samples { random_web }
import ./workshop_helpers { edit_corner }

with test_tabs

fn place_of(tab: BrowserTab, knot: Str) -> (Text, Text) {
  (tab.value("{knot}'s x"), tab.value("{knot}'s y"))
}

fn along_ab(tab: BrowserTab, fraction: F64) -> Point {
  knot_at(tab, "A").toward(knot_at(tab, "B"), fraction)
}

test "the board shows each span's length and growth, and the ant and its crumb" {
  set_time_limit(120s)
  tab = edit_corner()
  expect tab.texts(css(".tag")) == ["+18 cm/s", "40 cm +6.0/s", "30 cm +12.0/s", "50 cm"]
  expect [".ant", ".crumb", ".clamp", ".arrow"].map(it => tab.count(css(it))) == [1, 1, 1, 3]
}

test "a dragged knot follows the pointer in whole centimeters, and the whole drag is one edit" {
  set_time_limit(120s)
  tab = edit_corner()
  (near, far, before) = (along_ab(tab, 0.605), along_ab(tab, 1.245), outlooks(tab))
  tab.point_at(css(".draft-board"), along_ab(tab, 1.0).x, along_ab(tab, 1.0).y)
  tab.pointer_down()
  tab.point_at(css(".draft-board"), near.x, near.y)
  expect place_of(tab, "B") == ("24", "0") and tab.count(css(".fault")) == 2
  expect tab.texts(css(".faults li")) == ["B is too near AC. It must be 15 cm away."]

  tab.point_at(css(".draft-board"), far.x, far.y)
  tab.pointer_up()
  expect place_of(tab, "B") == ("50", "0") and outlooks(tab) != before
  tab.click("Undo")
  expect place_of(tab, "B") == ("40", "0") and tab.is_disabled("Undo")
}

test "a press that doesn't move a knot is no edit, and nor is a drag that's given up" {
  set_time_limit(120s)
  tab = edit_corner()
  tab.click("Move B")
  tab.hover("Move B")
  tab.pointer_down()
  tab.point_at(css(".draft-board"), 600.0, 300.0)
  expect place_of(tab, "B") != ("40", "0")
  tab.press("escape")
  tab.pointer_up()
  expect place_of(tab, "B") == ("40", "0") and tab.is_disabled("Undo")
}

test "on a phone, a finger drags a knot, and a second finger doesn't drop it" {
  set_time_limit(120s)
  tab = edit_corner(width: 390)
  (from, to) = (along_ab(tab, 1.0), along_ab(tab, 1.5))
  tab.finger_down(css(".draft-board"), from.x, from.y)
  tab.finger_move(css(".draft-board"), to.x, to.y)
  expect place_of(tab, "B") == ("60", "0")
  tab.finger_down(css(".draft-board"), 300.0, 400.0, finger: 2)
  tab.finger_up(finger: 2)
  expect place_of(tab, "B") == ("60", "0") and tab.is_disabled("Undo")

  is_canceled = each(false, true)
  if is_canceled { tab.cancel_touch() } else { tab.finger_up() }
  expect place_of(tab, "B").0 == if is_canceled { "40" } else { "60" }
}

test "the arrow keys move a knot the way that they point, on a phone's upright board too" {
  set_time_limit(120s)
  (width, expected) = each((1280, ("41", "5")), (390, ("45", "1")))
  tab = edit_corner(width: width)
  tab.press_in("Move B", "right")
  tab.press_in("Move B", "shift+down")
  expect place_of(tab, "B") == expected
}

test "a knot stays on the board wherever it's typed, even on top of another" {
  set_time_limit(120s)
  tab = edit_corner()
  for (x, y) in [(0, 0), (-9999, 9999), (85, -3), (40, 30)] {
    tab.type("B's x", "{x}")
    tab.type("B's y", "{y}")
    at = knot_at(tab, "B")
    expect 60.0 < at.x < 840.0 and 60.0 < at.y < 460.0
    expect tab.is_visible("This is a draft, and can't be played yet.")
  }

  tab.type("B's x", "10000")
  expect tab.is_visible("A place must be from -9999 to 9999 cm.")
}

test "each figure is in line with the knots that are at its number" {
  (width, x_axis, y_axis) = each((1280, "x", "y"), (390, "y", "x"))
  tab = edit_corner(width: width)
  expect tab.texts(css(".figure")).join(",") == "x = 0,10,20,30,40,50,60,70,80,y = 0,10,20,30,40,50"

  // C is at (40, 30), which are the fifth figure and the thirteenth.
  c = knot_at(tab, "C")
  for (number, axis) in [(5, x_axis), (13, y_axis)] {
    drawn = tab.attribute(css(".figure:nth-of-type({number})"), axis)?.to_float()
    expect (drawn else 0.0).is_near(if axis == "x" { c.x } else { c.y }, 0.01)
  }
}

test "no ant, crumb or peg is on a figure, on a web of any shape, wherever it lies" (seed: u32) {
  set_time_limit(120s)
  var rng = random.new(seed)
  var made = random_web(edit rng)
  (right, down) = (rng.below(200) - 100, rng.below(200) - 100)
  for number, knot in copy made.knots {
    made = edits.edited(made, :move_knot(number, knot.x + right, knot.y + down))
  }

  for shape in Shape.all {
    picture = Sheet(made).picture(made, shape)
    seats = Perches(picture, made.ants, is_in_play: false)
    drawn = seats.crumbs.filter_map(it => it).map(footprints.crumb)
      + seats.waits.filter_map(it => it).map(footprints.ant)
      + [patch.disc(picture.peg.end, 11.0)]
    expect picture.figures.size >= 13
    for i, piece in drawn {
      expect not (picture.figures + drawn[..i]).any(it => it.touches(piece))
    }
  }
}

test "a draft that's too long to have a line across it is still drawn" {
  tab = edit_corner()
  for (control, text) in [("A's y", "60"), ("B's y", "60"), ("B's x", "9999")] {
    tab.type(control, text)
  }

  expect tab.count(css(".knot")) == 3 and not tab.texts(css(".figure")).has("y = 0")
}
