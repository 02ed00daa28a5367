import test_tabs { css, open_tab, role, wait }
import ./helpers { advice, clamped, clock, forecast_line, knot_at, play_out, position, span_tags }

with test_tabs

test "First crumb is won just as README.md shows" {
  tab = open_tab("/")
  tab.set_frame_rate(5)
  expect forecast_line(tab) == "If nothing changes: Pip will go hungry."
  tab.click("Clamp BD")
  expect forecast_line(tab) == "If nothing changes: a win in 21.9 s, with a star."
  tab.click("Start the winch")
  wait(16s)
  expect clock(tab) == "15.5 s" and advice(tab) == "Pip is at B, and will head for D."
  tab.click("Carry on")
  wait(7s)
  expect advice(tab) == "Pip is fed, in 21.9 s! That's within par, and earns a star."
}

// The free spans' gives are 2, 4, 2 and 1, so they take that many ninths of 30 cm a second.
test "the board shows each span's length, and its share of the pull" {
  tab = open_tab("/")
  expect span_tags(tab)
    == ["29 cm +6.7/s", "32 cm +13.3/s", "38 cm", "31 cm +6.7/s", "35 cm +3.3/s"]

  tab.click("Start the winch")
  wait(3030ms)
  expect clock(tab) == "3.0 s"
  expect span_tags(tab)
    == ["49 cm +6.7/s", "72 cm +13.3/s", "38 cm", "51 cm +6.7/s", "45 cm +3.3/s"]
}

// After 3 seconds, the fraction is (5 / 6.67) * ln(49 / 29).
test "an ant is drawn at the fraction of its span that it has covered" {
  tab = open_tab("/")
  tab.click("Start the winch")
  wait(3030ms)
  (a, b) = (knot_at(tab, "A"), knot_at(tab, "B"))
  expect (position(tab, css(".ant.pip")) - a.toward(b, 0.393)).length() < 1.0
}

test "nothing moves before the start or during a pause, and Start over puts it all back" {
  tab = open_tab("/")
  first_tags = span_tags(tab)
  wait(1s)
  tab.click("Start the winch")
  wait(1030ms)
  tab.click("Pause")
  wait(5s)
  expect clock(tab) == "1.0 s"

  tab.click("Carry on")
  tab.click("Start over")
  wait(1s)
  expect clock(tab) == "0.0 s" and span_tags(tab) == first_tags
}

test "Fast runs the winch at three times the speed" {
  tab = open_tab("/")
  tab.click("Fast")
  tab.click("Start the winch")
  wait(1s)
  expect clock(tab) == "3.0 s"
}

test "Back a knot undoes all that came after an ant last stood at one" {
  tab = open_tab("/")
  expect tab.is_disabled("Back a knot")
  tab.click("Clamp AB")
  tab.click("Start the winch")
  wait(6s)
  at_knot = span_tags(tab)
  tab.click("Carry on")
  wait(1s)
  tab.click("Clamp CD")
  wait(1s)

  tab.click("Back a knot")
  wait(1s)
  expect clock(tab) == "5.8 s" and span_tags(tab) == at_knot
  tab.click("Back a knot")
  expect clock(tab) == "0.0 s" and span_tags(tab)[0] == "29 cm"
}

test "Show me feeds the ants by itself, takes no moves meanwhile, and counts for nothing" {
  tab = open_tab("/")
  tab.set_frame_rate(5)
  tab.click("3. Leapfrog")
  tab.click("Show me")
  wait(1s)
  tab.press_in("Clamp AB", "enter")
  expect clamped(tab, "AB BC CD DE") == ["BC"]

  // It runs straight through, though Pause at knots is on, and a step back doesn't put it off.
  wait(12s)
  expect clamped(tab, "AB BC CD DE") == ["DE"]
  tab.click("Back a knot")
  tab.click("Back a knot")
  tab.click("Carry on")
  wait(45s)
  expect advice(tab) == "That's one way to do it, in 47.6 s."
  expect tab.stored_keys(:local).is_empty()

  tab.click("Your turn")
  tab.click("Clamp CD")
  expect clock(tab) == "0.0 s" and clamped(tab, "AB BC CD DE") == ["CD"]
}

test "the help lists the game's keys, the Workshop's and its own" {
  tab = open_tab("/")
  tab.press("?")
  expect tab.texts(css(".help dt")) == [
    "Start, pause or carry on", "Fast, or back to normal", "Back a knot", "Start over",
    "Undo, in the Workshop", "Redo, in the Workshop", "How to play",
  ]
}

test "the keys do what the help says" {
  tab = open_tab("/")
  tab.press("f")
  tab.press("p")
  wait(1s)
  tab.press("p")
  wait(1s)
  expect clock(tab) == "3.0 s"

  tab.click("Clamp BD")
  tab.press("b")
  expect clock(tab) == "0.0 s" and clamped(tab, "AC BD") == ["AC"]
  tab.click("Clamp BD")
  tab.press("r")
  expect clamped(tab, "AC BD") == ["AC"]
}

test "the help pauses the winch, and keeps the keys from the game behind it" {
  tab = open_tab("/")
  tab.click("Start the winch")
  wait(1s)
  tab.press("?")
  expect tab.is_visible(role(:dialog, "How to play"))
  tab.press("r")
  wait(1s)
  tab.click("Got it")
  expect clock(tab) == "1.0 s" and tab.count(role(:dialog)) == 0
}

test "the game's keys do nothing in the logbook" {
  tab = open_tab("/")
  tab.click("Logbook")
  tab.press("p")
  wait(1s)
  tab.click("Play")
  expect clock(tab) == "0.0 s"
}

test "the key to the rubber gives each kind's part of a pull" {
  expect open_tab("/").texts(css(".rubber-key li")).map(line => line.lower_ascii()) == [
    "soft takes 4 parts of a pull",
    "firm takes 2 parts of a pull",
    "stiff takes 1 part of a pull",
  ]
}

test "everything that has a tooltip can be reached by the keyboard, in play and in the logbook" {
  set_time_limit(120s)
  tab = open_tab("/")
  play_out(tab)
  for screen_title in ["Play", "Logbook"] {
    tab.click(screen_title)
    expect tab.count(css("[data-tip]")) > 0
    expect tab.texts(css("[data-tip]:not(button, [tabindex='0'])")) == []
  }
}

test "no run of presses breaks the page" {
  set_time_limit(120s)
  tab = open_tab("/")
  tab.set_frame_rate(5)
  tab.run_random_steps(80)
}

test "a phone fits an upright board and the logbook, and a tap or a drag moves the clamp" {
  set_time_limit(120s)
  tab = open_tab("/")
  tab.resize(360, 800)
  expect knot_at(tab, "D").y > knot_at(tab, "A").y + 300.0
  expect not tab.overflows_horizontally(css("html"))

  tab.tap("Clamp AB")
  expect clamped(tab, "AB BD AC") == ["AB"]
  tab.drag(css(".clamp"), "Clamp BD")
  expect clamped(tab, "AB BD AC") == ["BD"]

  play_out(tab)
  tab.click("Logbook")
  expect tab.count(css(".chart")) == 1 and not tab.overflows_horizontally(css("html"))
}
