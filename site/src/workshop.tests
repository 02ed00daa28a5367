// Typing, Undo and Redo, in Chromium's own fields, which have an undo of their own.
import test_tabs { BrowserTab, css }
import ./helpers { knot_at, open_shelf, times_shown }
import ./samples { corner, won_web }
import ./sheet { Sheet }

with test_tabs

const winch = "Winch, cm/s"
const at_forty = "Par 40 s · Best 39.5 s"

fn edit_won_corner() -> BrowserTab {
  tab = open_shelf([won_web("Corner", corner, [:clamp(0, 1)])])
  tab.click("Edit Corner")
  expect tab.bounding_box("Title").width > 0.0  // This moves the test to Chromium.
  tab
}

// Types over what's in a field, a key at a time, and stays there.
fn type_over(tab: BrowserTab, field: Str, text: Str) {
  tab.press_in(field, "ctrl+a")
  for key in text.chars { tab.press("{key}") }
}

fn drag_knot(tab: BrowserTab, knot: Str, x: Int, y: Int) {
  (from, to) = (knot_at(tab, knot), Sheet(corner).on_board(x, y, :wide))
  tab.point_at(css(".draft-board"), from.x, from.y)
  tab.pointer_down()
  tab.point_at(css(".draft-board"), to.x, to.y)
  tab.pointer_up()
}

fn make_three_edits(tab: BrowserTab) {
  type_over(tab, winch, "12")
  drag_knot(tab, "B", 45, 0)
  drag_knot(tab, "C", 45, 30)
}

fn three_numbers(tab: BrowserTab) -> Text {
  [winch, "B's x", "C's x"].map(field => tab.value(field)).join(" ")
}

// Holds Z down with these keys, and gives what `look` sees after the press and after each repeat.
fn hold_z(tab: BrowserTab, others: [Str], repeats: Int, look: fn() -> Text) -> List<Text> {
  for key in others { tab.key_down(key) }
  tab.key_down("z")
  var seen = [look()].list()
  for _ in 0..repeats {
    tab.key_repeat("z")
    seen.push(look())
  }

  tab.key_up("z")
  for key in others { tab.key_up(key) }
  seen
}

test "held down, the keys undo and redo edit by edit, and then do nothing" {
  set_time_limit(120s)
  tab = edit_won_corner()
  make_three_edits(tab)
  expect hold_z(tab, ["ctrl"], 8, () => three_numbers(tab))
    == ["12 45 40", "12 40 40"] + List.filled(7, Text("18 40 40"))
  expect times_shown(tab) == [at_forty] and tab.is_disabled("Undo") and tab.is_enabled("Redo")

  expect hold_z(tab, ["ctrl", "shift"], 8, () => three_numbers(tab))
    == ["12 40 40", "12 45 40"] + List.filled(7, Text("12 45 45"))
  expect times_shown(tab) == [] and tab.is_disabled("Redo")
}

test "Ctrl+Z undoes the last edit, wherever the focus is" {
  set_time_limit(120s)
  tab = edit_won_corner()
  make_three_edits(tab)
  tab.click(each("Title", winch, "How to play"))
  tab.press("ctrl+z")
  tab.press("escape")
  expect three_numbers(tab) == "12 45 40" and tab.is_enabled("Redo")
}

test "Ctrl+Z takes back all that was typed, without leaving the field" {
  set_time_limit(120s)
  tab = edit_won_corner()
  type_over(tab, winch, "12")
  tab.press("ctrl+z")
  expect tab.value(winch) == "18" and times_shown(tab) == [at_forty] and tab.is_focused(winch)
  tab.click("Redo")
  expect tab.value(winch) == "12" and times_shown(tab) == []
}
