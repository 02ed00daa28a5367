// Undo and Redo in the Workshop, by its buttons and its keys.
import random
import test_tabs { BrowserTab, css, open_tab }
import ./edits
import ./helpers { knot_at, open_shelf, times_shown }
import ./own_web { OwnWeb }
import ./samples { corner, won_corner }
import ./sheet { Sheet }
import ./storage_helpers { saved_text, saved_web, webs_key }
import ./workshop_helpers { edit_corner, edit_won_corner, type_over, winch_field }
import ./workshop_model { Field, Past, expect_same }

with test_tabs

test "every kind of edit can be undone and redone, one at a time" {
  set_time_limit(120s)
  tab = edit_corner()
  expect tab.is_disabled("Undo")
  var versions = [saved_text(tab, webs_key)].list()
  for (control, text) in [
    ("Title", "Bend"), ("Winch, cm/s", "7"), ("Add a knot", ""), ("D's x", "-5"), ("D's y", "44"),
    ("Join", ""), ("CD's rubber", "soft"), ("Clamp on CD", ""), ("A points to", "C"),
    ("Add an ant", ""), ("Moss's nest", "B"), ("Moss's crumb", "A"), ("Moss's strength", "9"),
    ("Moss's start", "3"), ("Remove Pip", ""), ("Cut AB", ""), ("Remove A", ""), ("Remove A", ""),
    ("Remove A", ""), ("Remove A", ""), ("Remove Moss", ""), ("Add an ant", ""), ("Add a knot", ""),
  ] {
    if text == "" { tab.click(control) } else { tab.type(control, text) }
    expect (control, versions.last() == saved_text(tab, webs_key)) == (control, false)
    versions.push(saved_text(tab, webs_key))
  }

  for earlier in reverse versions[..versions.size - 1] {
    tab.click("Undo")
    expect saved_text(tab, webs_key) == earlier
  }

  expect tab.is_disabled("Undo")
  for later in versions[1..] {
    tab.click("Redo")
    expect saved_text(tab, webs_key) == later
  }
}

test "Undo never erases another tab's edit, and outlasts its work on another web" {
  one = edit_corner()
  one.type("Winch, cm/s", "19")
  one.focus("Title")
  other = open_tab("/")
  other.click("Workshop")
  other.click("Start from a single rope")
  expect one.is_enabled("Undo")

  other.click("My webs")
  other.click("Edit Corner")
  other.type("Pip's strength", "50")
  expect one.value("Pip's strength") == "50" and one.is_disabled("Undo")
  one.type("Winch, cm/s", "20")
  one.click("Undo")
  expect (one.value("Winch, cm/s"), one.value("Pip's strength")) == ("19", "50")
  expect one.is_disabled("Undo")
}

fn drag_knot(tab: BrowserTab, knot: Str, x: Int, y: Int) {
  (from, to) = (knot_at(tab, knot), Sheet(corner).on_board(x, y, :wide))
  tab.point_at(css(".draft-board"), from.x, from.y)
  tab.pointer_down()
  tab.point_at(css(".draft-board"), to.x, to.y)
  tab.pointer_up()
}

fn make_three_edits(tab: BrowserTab) {
  type_over(tab, winch_field, "12")
  drag_knot(tab, "B", 45, 0)
  drag_knot(tab, "C", 45, 30)
}

fn three_numbers(tab: BrowserTab) -> Text {
  [winch_field, "B's x", "C's x"].map(field => tab.value(field)).join(" ")
}

// Holds Z down with these keys, and gives what `look` sees after the press and after each repeat.
fn hold_z(tab: BrowserTab, others: [Str], repeats: Int, look: fn() -> Text) -> List<Text> {
  for key in others { tab.key_down(key) }
  tab.key_down("z")
  var seen = [look()].list()
  for _ in 0..repeats {
    tab.key_repeat("z")
    seen.push(look())
  }

  tab.key_up("z")
  for key in others { tab.key_up(key) }
  seen
}

test "held down, the keys undo and redo edit by edit, and then do nothing" {
  set_time_limit(120s)
  tab = edit_won_corner()
  make_three_edits(tab)
  expect hold_z(tab, ["ctrl"], 8, () => three_numbers(tab))
    == ["12 45 40", "12 40 40"] + List.filled(7, Text("18 40 40"))
  expect times_shown(tab) == ["Par 40 s · Best 39.5 s"]
    and tab.is_disabled("Undo")
    and tab.is_enabled("Redo")

  expect hold_z(tab, ["ctrl", "shift"], 8, () => three_numbers(tab))
    == ["12 40 40", "12 45 40"] + List.filled(7, Text("12 45 45"))
  expect times_shown(tab) == [] and tab.is_disabled("Redo")
}

test "Ctrl+Z undoes the last edit, wherever the focus is" {
  set_time_limit(120s)
  tab = edit_won_corner()
  make_three_edits(tab)
  tab.click(each("Title", winch_field, "How to play"))
  tab.press("ctrl+z")
  tab.press("escape")
  expect three_numbers(tab) == "12 45 40" and tab.is_enabled("Redo")
}

test "Ctrl+Z takes back all that was typed, without leaving the field" {
  set_time_limit(120s)
  tab = edit_won_corner()
  type_over(tab, winch_field, "12")
  tab.press("ctrl+z")
  expect tab.value(winch_field) == "18"
    and times_shown(tab) == ["Par 40 s · Best 39.5 s"]
    and tab.is_focused(winch_field)
  tab.click("Redo")
  expect tab.value(winch_field) == "12" and times_shown(tab) == []
}

test "Ctrl+Z ends the typing as Undo does, and Ctrl+Shift+Z with nothing to redo doesn't" {
  set_time_limit(120s)
  tab = edit_won_corner()
  type_over(tab, "Title", "b")
  tab.press("ctrl+shift+z")
  tab.press("c")
  type_over(tab, "Par, s", "151")
  tab.press("ctrl+z")
  expect (tab.value("Title"), tab.value("Par, s")) == ("Corner", "") and tab.is_disabled("Undo")
}

test "the keys undo nothing on another screen" {
  set_time_limit(120s)
  tab = edit_won_corner()
  type_over(tab, winch_field, "12")
  for screen in ["Play", "My webs", "Logbook", "How to play"] {
    tab.click(screen)
    tab.press("ctrl+z")
  }

  expect saved_web(tab).design.winch == 12
}

test "an arrow key that's held down is one edit, and the next press is another" {
  set_time_limit(120s)
  tab = edit_won_corner()
  tab.focus("Move B")
  tab.key_down("right")
  for _ in 0..3 { tab.key_repeat("right") }
  expect tab.value("B's x") == "44"
  tab.key_up("right")
  tab.press("right")
  expect tab.value("B's x") == "45"

  tab.press("ctrl+z")
  expect tab.value("B's x") == "44"
  tab.press("ctrl+z")
  expect tab.value("B's x") == "40" and tab.is_disabled("Undo")
  expect times_shown(tab) == ["Par 40 s · Best 39.5 s"]
}

fn switch_to(tab: BrowserTab, title: Str) {
  tab.click("My webs")
  tab.click("Edit {title}")
}

test "each web has its own Undo" {
  tab = open_shelf([won_corner(), OwnWeb("Other", edits.edited(corner, :set_winch(20)))])
  tab.click("Edit Corner")
  tab.type(winch_field, "12")
  switch_to(tab, "Other")
  expect tab.is_disabled("Undo")
  tab.type(winch_field, "25")

  switch_to(tab, "Corner")
  tab.click("Undo")
  expect tab.value(winch_field) == "18" and times_shown(tab) == ["Par 40 s · Best 39.5 s"]
  switch_to(tab, "Other")
  expect tab.value(winch_field) == "25"
  tab.click("Undo")
  expect tab.value(winch_field) == "20"
}

fn any_field(edit rng: random.Rng, made: OwnWeb) -> Field {
  shown = Field.all.filter(it => it != :par or made.win is not none)
  shown[rng.below(shown.size)]
}

test "Undo and Redo only bring back a web that the maker had, by any button or key" {
  set_time_limit(120s)
  var rng = random.new(each(0..6))
  tab = edit_won_corner()
  var past = Past { webs: [saved_web(tab)] }
  for _ in 0..30 {
    field = any_field(edit rng, past.now())
    (button, keys, way): (Str, List<Str>, Int) = if rng.below(3) > 0 {
      ("Undo", ["ctrl"], -1)
    } else {
      ("Redo", ["ctrl", "shift"], 1)
    }

    match rng.below(8) {
      0 | 1 => {
        text = "{10 + rng.below(40)}"
        tab.focus("New web")
        type_over(tab, field.label, text)
        past.add(field.web_with(text, past.now()))
      }
      2 => {
        tab.press_in("Move B", "right")
        past.add(Field.x.web_with("{past.now().design.knots[1].x + 1}", past.now()))
      }
      3 => tab.focus(field.label)
      4 => if tab.is_enabled(button) {
        tab.click(button)
        past.go(way)
      }
      else => {
        repeats = rng.below(3)
        _ = hold_z(tab, keys, repeats, () => "")
        past.go(way * (1 + repeats))
      }
    }

    expect_same(tab, past)
  }
}
