// Typing in the Workshop: what counts at once, what's refused, and what makes one edit. What the
// Par field accepts is in par.tests.
import random
import test_tabs { BrowserTab, becomes_true }
import ./helpers { advice, knot_at, play_out, times_shown }
import ./samples { corner, won_web }
import ./storage_helpers { saved_web, store_webs }
import ./workshop_helpers {
  edit_corner, edit_corner_won_against_the_odds, edit_won_corner, measures, move_to_chromium,
  par_field, type_over, winch_field,
}
import ./workshop_model { Field, Past, expect_same }

with test_tabs

test "a number can be typed a key at a time, and a blank or a fraction is no edit" {
  set_time_limit(120s)
  tab = edit_corner()
  move_to_chromium(tab)
  tab.type("A's y", "")
  for key in ["-", "1", "2"] { tab.press(key) }
  tab.focus("Title")
  expect tab.value("A's y") == "-12" and measures(tab)[0] == "AB 42 cm +6.0/s"
  tab.click("Undo")

  for typed in ["1", each("", "1.5")] { tab.type("Winch, cm/s", typed) }
  tab.focus("Title")
  expect tab.value("Winch, cm/s") == "18" and tab.is_disabled("Undo")
}

test "a number that's typed back as it was is no edit" {
  set_time_limit(120s)
  tab = edit_corner_won_against_the_odds()
  for typed in ["1", "18"] { tab.type("Winch, cm/s", typed) }
  expect times_shown(tab) == ["Par 38 s · Best 37.0 s"] and tab.is_disabled("Undo")
}

fn corner_with_par_45() -> BrowserTab {
  tab = edit_won_corner()
  type_over(tab, "Par, s", "45")
  tab
}

fn empty_the_winch(tab: BrowserTab) {
  tab.press_in(winch_field, "end")
  for _ in 0..2 { tab.press("backspace") }
}

test "a place that's refused leaves the web as it was, and one that's accepted counts at once" {
  set_time_limit(120s)
  tab = corner_with_par_45()
  b = knot_at(tab, "B")
  type_over(tab, "B's x", "10000")
  expect tab.is_visible("A place must be from -9999 to 9999 cm.") and tab.value("B's x") == "10000"
  expect knot_at(tab, "B") == b and times_shown(tab) == ["Par 45 s · Best 39.5 s"]
  tab.focus("Title")
  expect tab.value("B's x") == "40"
  tab.click("Undo")
  expect times_shown(tab) == ["Par 40 s · Best 39.5 s"]

  type_over(tab, "B's x", "1000")
  expect tab.is_visible("This is a draft, and can't be played yet.") and times_shown(tab) == []
}

test "a reload costs nothing while a number is blank or not whole" {
  set_time_limit(120s)
  tab = corner_with_par_45()
  if each(false, true) { empty_the_winch(tab) } else { type_over(tab, "Pip's strength", "42.5") }
  tab.reload()
  for pressed in ["My webs", "Edit Corner"] { tab.click(pressed) }
  expect (tab.value(winch_field), tab.value("Pip's strength")) == ("18", "40")
  expect times_shown(tab) == ["Par 45 s · Best 39.5 s"]

  tab.set_frame_rate(2)
  for pressed in ["Play this web", "Show me"] { tab.click(pressed) }
  expect becomes_true(90s, () => advice(tab) == "That's one way to do it, in 39.5 s.")
}

test "a number that's typed after a blank is one edit" {
  set_time_limit(120s)
  tab = corner_with_par_45()
  empty_the_winch(tab)
  expect tab.value(winch_field) == "" and times_shown(tab) == ["Par 45 s · Best 39.5 s"]
  for key in ["1", "7", "tab"] { tab.press(key) }
  expect tab.value(winch_field) == "17" and times_shown(tab) == []
  tab.click("Undo")
  expect tab.value(winch_field) == "18" and times_shown(tab) == ["Par 45 s · Best 39.5 s"]
}

test "a blank doesn't cost the win that another tab had during the typing" {
  set_time_limit(120s)
  tab = edit_won_corner()
  empty_the_winch(tab)
  store_webs(tab, [won_web("Corner", corner, [:arrow(0, 2)])])
  for key in ["7", "backspace"] { tab.press(key) }
  expect times_shown(tab) == ["Par 10 s · Best 10.0 s"] and tab.is_disabled("Undo")
}

test "a blank doesn't cost the win since its field was last typed in, though the focus never left" {
  set_time_limit(120s)
  tab = edit_won_corner()
  type_over(tab, winch_field, "17")
  tab.fire_event("Play this web", "click")
  tab.click("Clamp BC")
  play_out(tab)
  tab.click("Workshop")
  empty_the_winch(tab)
  expect times_shown(tab) == ["Par 37 s · Best 36.6 s"]
}

test "an empty Par field is an edit, and Ctrl+Z on refused text undoes the edit before it" {
  set_time_limit(120s)
  tab = corner_with_par_45()
  tab.focus("Title")
  tab.press_in(par_field, "end")
  for par in [4, 40] {
    tab.press("backspace")
    expect times_shown(tab) == ["Par {par} s · Best 39.5 s"]
  }

  tab.press("ctrl+z")
  expect tab.value(par_field) == "45" and times_shown(tab) == ["Par 45 s · Best 39.5 s"]

  type_over(tab, "B's x", "10000")
  tab.press("ctrl+z")
  expect tab.value("B's x") == "40" and times_shown(tab) == ["Par 40 s · Best 39.5 s"]
  expect tab.is_disabled("Undo") and tab.is_enabled("Redo")
}

// The keys for a number of any size, and perhaps for spoiling it, or for erasing it and going on.
fn any_keys(edit rng: random.Rng) -> List<Text> {
  digits = List.filled_by(1 + rng.below(5), _ => "{1 + rng.below(9)}")
  erased = digits + List.filled(digits.size, Text("backspace"))
  match rng.below(7) {
    0 => digits
    1 => digits + [".", "5"]
    2 => digits + ["e"]
    3 => erased
    4 => erased + ["-"]
    5 => erased + ["-"] + digits
    else => digits + List.filled(4, Text("0"))
  }
}

test "whatever is typed in a number field, the web is the old one or has just that number" {
  set_time_limit(120s)
  field = Field.all[each(1..Field.all.size)]
  var rng = random.new(Int(field))
  tab = corner_with_par_45()
  type_over(tab, "Title", "b")
  tab.click("Undo")
  start = saved_web(tab)
  var past = Past { webs: [start.with_par(none), start, start.retitled("b")], at: 1 }
  for _ in 0..7 {
    tab.press_in(field.label, "ctrl+a")
    var text = ""
    for key in any_keys(edit rng) {
      tab.press(key)
      text = if key == "backspace" { Text(text[..text.size - 1]) } else { text + key }

      // A number field only gives text that's a number, and Chromium doesn't count "4." as a
      // change.
      if text.ends_with(".") { continue }
      if text.to_float() is not none { expect tab.value(field.label) == text }
      expected = field.web_with(text, start)
      expect (text, saved_web(tab)) == (text, expected)
      expect times_shown(tab).size == if expected.win is none { 0 } else { 1 }
    }

    past.add(field.web_with(text, start))
    if rng.below(2) == 0 {
      tab.focus("Title")
      expect_same(tab, past)
    }

    // This goes back to the start, from the field or from outside it.
    is_edited = past.now() != start
    tab.press("ctrl+z")
    past.go(-1)
    expect_same(tab, past)
    if not is_edited {
      tab.press("ctrl+shift+z")
      past.go(1)
      expect_same(tab, past)
    }
  }
}
