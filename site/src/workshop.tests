// Typing, Undo and Redo, in Chromium's own fields, which have an undo of their own.
import random
import test_tabs { BrowserTab, becomes_true, css }
import ./helpers { advice, knot_at, play_out, times_shown }
import ./samples { corner, won_web }
import ./sheet { Sheet }
import ./storage_helpers { saved_web, store_webs }
import ./workshop_helpers { edit_won_corner, type_over, winch_field }

with test_tabs

fn drag_knot(tab: BrowserTab, knot: Str, x: Int, y: Int) {
  (from, to) = (knot_at(tab, knot), Sheet(corner).on_board(x, y, :wide))
  tab.point_at(css(".draft-board"), from.x, from.y)
  tab.pointer_down()
  tab.point_at(css(".draft-board"), to.x, to.y)
  tab.pointer_up()
}

fn make_three_edits(tab: BrowserTab) {
  type_over(tab, winch_field, "12")
  drag_knot(tab, "B", 45, 0)
  drag_knot(tab, "C", 45, 30)
}

fn three_numbers(tab: BrowserTab) -> Text {
  [winch_field, "B's x", "C's x"].map(field => tab.value(field)).join(" ")
}

// Holds Z down with these keys, and gives what `look` sees after the press and after each repeat.
fn hold_z(tab: BrowserTab, others: [Str], repeats: Int, look: fn() -> Text) -> List<Text> {
  for key in others { tab.key_down(key) }
  tab.key_down("z")
  var seen = [look()].list()
  for _ in 0..repeats {
    tab.key_repeat("z")
    seen.push(look())
  }

  tab.key_up("z")
  for key in others { tab.key_up(key) }
  seen
}

test "held down, the keys undo and redo edit by edit, and then do nothing" {
  set_time_limit(120s)
  tab = edit_won_corner()
  make_three_edits(tab)
  expect hold_z(tab, ["ctrl"], 8, () => three_numbers(tab))
    == ["12 45 40", "12 40 40"] + List.filled(7, Text("18 40 40"))
  expect times_shown(tab) == ["Par 40 s · Best 39.5 s"]
    and tab.is_disabled("Undo")
    and tab.is_enabled("Redo")

  expect hold_z(tab, ["ctrl", "shift"], 8, () => three_numbers(tab))
    == ["12 40 40", "12 45 40"] + List.filled(7, Text("12 45 45"))
  expect times_shown(tab) == [] and tab.is_disabled("Redo")
}

test "Ctrl+Z undoes the last edit, wherever the focus is" {
  set_time_limit(120s)
  tab = edit_won_corner()
  make_three_edits(tab)
  tab.click(each("Title", winch_field, "How to play"))
  tab.press("ctrl+z")
  tab.press("escape")
  expect three_numbers(tab) == "12 45 40" and tab.is_enabled("Redo")
}

test "Ctrl+Z takes back all that was typed, without leaving the field" {
  set_time_limit(120s)
  tab = edit_won_corner()
  type_over(tab, winch_field, "12")
  tab.press("ctrl+z")
  expect tab.value(winch_field) == "18"
    and times_shown(tab) == ["Par 40 s · Best 39.5 s"]
    and tab.is_focused(winch_field)
  tab.click("Redo")
  expect tab.value(winch_field) == "12" and times_shown(tab) == []
}

test "Ctrl+Z ends the typing as Undo does, and Ctrl+Shift+Z with nothing to redo doesn't" {
  set_time_limit(120s)
  tab = edit_won_corner()
  type_over(tab, "Title", "b")
  tab.press("ctrl+shift+z")
  tab.press("c")
  type_over(tab, "Par, s", "151")
  tab.press("ctrl+z")
  expect (tab.value("Title"), tab.value("Par, s")) == ("Corner", "") and tab.is_disabled("Undo")
}

test "the keys undo nothing on another screen" {
  set_time_limit(120s)
  tab = edit_won_corner()
  type_over(tab, winch_field, "12")
  for screen in ["Play", "My webs", "Logbook", "How to play"] {
    tab.click(screen)
    tab.press("ctrl+z")
  }

  expect saved_web(tab).design.winch == 12
}

fn corner_with_par_45() -> BrowserTab {
  tab = edit_won_corner()
  type_over(tab, "Par, s", "45")
  tab
}

fn empty_the_winch(tab: BrowserTab) {
  tab.press_in(winch_field, "end")
  for _ in 0..2 { tab.press("backspace") }
}

test "a place that's refused leaves the web as it was, and one that's accepted counts at once" {
  set_time_limit(120s)
  tab = corner_with_par_45()
  b = knot_at(tab, "B")
  type_over(tab, "B's x", "10000")
  expect tab.is_visible("A place must be from -9999 to 9999 cm.") and tab.value("B's x") == "10000"
  expect knot_at(tab, "B") == b and times_shown(tab) == ["Par 45 s · Best 39.5 s"]
  tab.focus("Title")
  expect tab.value("B's x") == "40"
  tab.click("Undo")
  expect times_shown(tab) == ["Par 40 s · Best 39.5 s"]

  type_over(tab, "B's x", "1000")
  expect tab.is_visible("This is a draft, and can't be played yet.") and times_shown(tab) == []
}

test "a reload costs nothing while a number is blank or not whole" {
  set_time_limit(120s)
  tab = corner_with_par_45()
  if each(false, true) { empty_the_winch(tab) } else { type_over(tab, "Pip's strength", "42.5") }
  tab.reload()
  for pressed in ["My webs", "Edit Corner"] { tab.click(pressed) }
  expect (tab.value(winch_field), tab.value("Pip's strength")) == ("18", "40")
  expect times_shown(tab) == ["Par 45 s · Best 39.5 s"]

  tab.set_frame_rate(2)
  for pressed in ["Play this web", "Show me"] { tab.click(pressed) }
  expect becomes_true(90s, () => advice(tab) == "That's one way to do it, in 39.5 s.")
}

test "a number that's typed after a blank is one edit" {
  set_time_limit(120s)
  tab = corner_with_par_45()
  empty_the_winch(tab)
  expect tab.value(winch_field) == "" and times_shown(tab) == ["Par 45 s · Best 39.5 s"]
  for key in ["1", "7", "tab"] { tab.press(key) }
  expect tab.value(winch_field) == "17" and times_shown(tab) == []
  tab.click("Undo")
  expect tab.value(winch_field) == "18" and times_shown(tab) == ["Par 45 s · Best 39.5 s"]
}

test "a blank doesn't cost the win that another tab had during the typing" {
  set_time_limit(120s)
  tab = edit_won_corner()
  empty_the_winch(tab)
  store_webs(tab, [won_web("Corner", corner, [:arrow(0, 2)])])
  for key in ["7", "backspace"] { tab.press(key) }
  expect times_shown(tab) == ["Par 10 s · Best 10.0 s"] and tab.is_disabled("Undo")
}

test "a blank doesn't cost the win since its field was last typed in, though the focus never left" {
  set_time_limit(120s)
  tab = edit_won_corner()
  type_over(tab, winch_field, "17")
  tab.fire_event("Play this web", "click")
  tab.click("Clamp BC")
  play_out(tab)
  tab.click("Workshop")
  empty_the_winch(tab)
  expect times_shown(tab) == ["Par 37 s · Best 36.6 s"]
}

table Field | label: Str {
  title     | "Title"
  par       | "Par, s"
  winch     | "Winch, cm/s"
  x         | "B's x"
  y         | "C's y"
  strength  | "Pip's strength"
  start     | "Pip's start"
}

fn Field.text_for(self, made: OwnWeb) -> Text {
  match self {
    :title => made.title
    :par => made.chosen_par.map(it => "{it}") else ""
    :winch => "{made.design.winch}"
    :x => "{made.design.knots[1].x}"
    :y => "{made.design.knots[2].y}"
    :strength => "{made.design.ants[0].strength}"
    :start => "{made.design.ants[0].start}"
  }
}

// The web while a field holds this text, given the web from before the typing began.
fn Field.web_with(self, text: Str, before: OwnWeb) -> OwnWeb {
  if self == :title { return before.retitled(text) }
  if self == :par and text == "" { return before.with_par(none) }
  number = text.to_int() else return before
  if self == :par and not (1 <= number <= 150) { return before }
  if (self == :x or self == :y) and number.abs() > 9999 { return before }
  var made = copy before.design
  match self {
    :title | :par => return before.with_par(number)
    :winch => made.winch = number
    :x => made.knots[1].x = number
    :y => made.knots[2].y = number
    :strength => made.ants[0].strength = number
    :start => made.ants[0].start = number
  }

  before.redesigned(made)
}

// A plain model of Undo and Redo: each web that the maker has had, and which they have now.
data Past { webs: List<OwnWeb>, at: Int = 0 }

fn Past.now(self) -> OwnWeb { @webs[@at] }

fn Past.add(edit self, made: OwnWeb) {
  if made == @now() { return }
  @webs = @webs[..@at + 1] + [made]
  @at += 1
}

fn Past.go(edit self, steps: Int) { @at = (@at + steps).clamp(0, @webs.size - 1) }

fn expect_same(tab: BrowserTab, past: Past) {
  expect saved_web(tab) == past.now()
  expect (tab.is_enabled("Undo"), tab.is_enabled("Redo"))
    == (past.at > 0, past.at < past.webs.size - 1)
  for field in Field.all.filter(it => it != :par or past.now().win is not none) {
    expect (field, tab.value(field.label)) == (field, field.text_for(past.now()))
  }
}

fn any_field(edit rng: random.Rng, made: OwnWeb) -> Field {
  shown = Field.all.filter(it => it != :par or made.win is not none)
  shown[rng.below(shown.size)]
}

test "Undo and Redo only bring back a web that the maker had, by any button or key" {
  set_time_limit(120s)
  var rng = random.new(each(0..6))
  tab = edit_won_corner()
  var past = Past { webs: [saved_web(tab)] }
  for _ in 0..30 {
    field = any_field(edit rng, past.now())
    (button, keys, way): (Str, List<Str>, Int) = if rng.below(3) > 0 {
      ("Undo", ["ctrl"], -1)
    } else {
      ("Redo", ["ctrl", "shift"], 1)
    }

    match rng.below(8) {
      0 | 1 => {
        text = "{10 + rng.below(40)}"
        tab.focus("New web")
        type_over(tab, field.label, text)
        past.add(field.web_with(text, past.now()))
      }
      2 => {
        tab.press_in("Move B", "right")
        past.add(Field.x.web_with("{past.now().design.knots[1].x + 1}", past.now()))
      }
      3 => tab.focus(field.label)
      4 => if tab.is_enabled(button) {
        tab.click(button)
        past.go(way)
      }
      else => {
        repeats = rng.below(3)
        _ = hold_z(tab, keys, repeats, () => "")
        past.go(way * (1 + repeats))
      }
    }

    expect_same(tab, past)
  }
}

// The keys for a number of any size, and perhaps for spoiling it, or for erasing it and going on.
fn any_keys(edit rng: random.Rng) -> List<Text> {
  digits = List.filled_by(1 + rng.below(5), _ => "{1 + rng.below(9)}")
  erased = digits + List.filled(digits.size, Text("backspace"))
  match rng.below(7) {
    0 => digits
    1 => digits + [".", "5"]
    2 => digits + ["e"]
    3 => erased
    4 => erased + ["-"]
    5 => erased + ["-"] + digits
    else => digits + List.filled(4, Text("0"))
  }
}

test "whatever is typed in a number field, the web is the old one or has just that number" {
  set_time_limit(120s)
  field = Field.all[each(1..Field.all.size)]
  var rng = random.new(Int(field))
  tab = corner_with_par_45()
  type_over(tab, "Title", "b")
  tab.click("Undo")
  start = saved_web(tab)
  var past = Past { webs: [start.with_par(none), start, start.retitled("b")], at: 1 }
  for _ in 0..7 {
    tab.press_in(field.label, "ctrl+a")
    var text = ""
    for key in any_keys(edit rng) {
      tab.press(key)
      text = if key == "backspace" { Text(text[..text.size - 1]) } else { text + key }

      // A number field only gives text that's a number, and Chromium doesn't count "4." as a
      // change.
      if text.ends_with(".") { continue }
      if text.to_float() is not none { expect tab.value(field.label) == text }
      expected = field.web_with(text, start)
      expect (text, saved_web(tab)) == (text, expected)
      expect times_shown(tab).size == if expected.win is none { 0 } else { 1 }
    }

    past.add(field.web_with(text, start))
    if rng.below(2) == 0 {
      tab.focus("Title")
      expect_same(tab, past)
    }

    // This goes back to the start, from the field or from outside it.
    is_edited = past.now() != start
    tab.press("ctrl+z")
    past.go(-1)
    expect_same(tab, past)
    if not is_edited {
      tab.press("ctrl+shift+z")
      past.go(1)
      expect_same(tab, past)
    }
  }
}
