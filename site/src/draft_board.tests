import test_tabs { BrowserTab, css }
import ./helpers { knot_at, outlooks }
import ./workshop_helpers { edit_corner }

with test_tabs

fn place_of(tab: BrowserTab, knot: Str) -> (Text, Text) {
  (tab.value("{knot}'s x"), tab.value("{knot}'s y"))
}

fn along_ab(tab: BrowserTab, fraction: F64) -> Point {
  knot_at(tab, "A").toward(knot_at(tab, "B"), fraction)
}

test "the board shows each span's length and growth, and the ant and its crumb" {
  set_time_limit(120s)
  tab = edit_corner()
  expect tab.texts(css(".tag")) == ["+18 cm/s", "40 cm +6.0/s", "30 cm +12.0/s", "50 cm"]
  expect [".ant", ".crumb", ".clamp", ".arrow"].map(it => tab.count(css(it))) == [1, 1, 1, 3]
}

test "a dragged knot follows the pointer in whole centimeters, and the whole drag is one edit" {
  set_time_limit(120s)
  tab = edit_corner()
  (near, far, before) = (along_ab(tab, 0.605), along_ab(tab, 1.245), outlooks(tab))
  tab.point_at(css(".draft-board"), along_ab(tab, 1.0).x, along_ab(tab, 1.0).y)
  tab.pointer_down()
  tab.point_at(css(".draft-board"), near.x, near.y)
  expect place_of(tab, "B") == ("24", "0") and tab.count(css(".fault")) == 2
  expect tab.texts(css(".faults li")) == ["B is too near AC. It must be 15 cm away."]

  tab.point_at(css(".draft-board"), far.x, far.y)
  tab.pointer_up()
  expect place_of(tab, "B") == ("50", "0") and outlooks(tab) != before
  tab.click("Undo")
  expect place_of(tab, "B") == ("40", "0") and tab.is_disabled("Undo")
}

test "a press that doesn't move a knot is no edit, and nor is a drag that's given up" {
  set_time_limit(120s)
  tab = edit_corner()
  tab.click("Move B")
  tab.hover("Move B")
  tab.pointer_down()
  tab.point_at(css(".draft-board"), 600.0, 300.0)
  expect place_of(tab, "B") != ("40", "0")
  tab.press("escape")
  tab.pointer_up()
  expect place_of(tab, "B") == ("40", "0") and tab.is_disabled("Undo")
}

test "on a phone, a finger drags a knot, and a second finger doesn't drop it" {
  set_time_limit(120s)
  tab = edit_corner(width: 390)
  (from, to) = (along_ab(tab, 1.0), along_ab(tab, 1.5))
  tab.finger_down(css(".draft-board"), from.x, from.y)
  tab.finger_move(css(".draft-board"), to.x, to.y)
  expect place_of(tab, "B") == ("60", "0")
  tab.finger_down(css(".draft-board"), 300.0, 400.0, finger: 2)
  tab.finger_up(finger: 2)
  expect place_of(tab, "B") == ("60", "0") and tab.is_disabled("Undo")

  is_canceled = each(false, true)
  if is_canceled { tab.cancel_touch() } else { tab.finger_up() }
  expect place_of(tab, "B").0 == if is_canceled { "40" } else { "60" }
}

test "the arrow keys move a knot the way that they point, on a phone's upright board too" {
  set_time_limit(120s)
  (width, expected) = each((1280, ("41", "5")), (390, ("45", "1")))
  tab = edit_corner(width: width)
  tab.press_in("Move B", "right")
  tab.press_in("Move B", "shift+down")
  expect place_of(tab, "B") == expected
}

test "a knot stays on the board wherever it's typed, even on top of another" {
  set_time_limit(120s)
  tab = edit_corner()
  for (x, y) in [(0, 0), (-9999, 9999), (85, -3), (40, 30)] {
    tab.type("B's x", "{x}")
    tab.type("B's y", "{y}")
    at = knot_at(tab, "B")
    expect 60.0 < at.x < 840.0 and 60.0 < at.y < 460.0
    expect tab.is_visible("This is a draft, and can't be played yet.")
  }

  tab.type("B's x", "10000")
  expect tab.is_visible("A place must be from -9999 to 9999 cm.")
}
