import random
import test_tabs { BrowserTab, becomes_true, css, wait }
import ./design
import ./helpers {
  advice, clock, forecast_line, open_web, open_web_named, outlooks, play_out, run_to_a_stop,
}
import ./levels

with test_tabs

fn move_clamp(tab: BrowserTab, from: Str, to: Str) {
  tab.press_in("Clamp {from}", "enter")
  tab.press_in("Clamp {to}", "enter")
}

test "the forecast is there before the start, follows a move, and is absent during Show me" {
  tab = open_web_named("1. First crumb")
  expect forecast_line(tab) == "If nothing changes: Pip will go hungry."
  tab.click("Clamp BD")
  expect forecast_line(tab) == "If nothing changes: a win in 21.9 s, with a star."
  tab.click("Show me")
  expect forecast_line(tab) is none
  wait(30s)
  expect forecast_line(tab) is none
  tab.click("Your turn")
  expect forecast_line(tab) == "If nothing changes: Pip will go hungry."
}

test "the forecast stays while the winch runs, and follows Back a knot" {
  tab = open_web_named("1. First crumb")
  tab.click("Clamp BD")
  tab.click("Start the winch")
  wait(1s)
  expect forecast_line(tab) == "If nothing changes: a win in 21.9 s, with a star."
  tab.click("Clamp AC")
  expect forecast_line(tab) == "If nothing changes: Pip will go hungry."
  tab.click("Back a knot")
  expect forecast_line(tab) == "If nothing changes: a win in 21.9 s, with a star."
}

// The pauses are at 0.66 s and 0.64 s.
test "the forecast tells a near miss from a star, whatever the card or the best time says" {
  (pause_after, said) = each(
    (670ms, "If nothing changes: a win in 23.04 s, with no star."),
    (650ms, "If nothing changes: a win in 23.0 s, with a star."),
  )

  tab = open_web_named("1. First crumb")
  if each(false, true) {
    tab.click("Clamp BD")
    play_out(tab)
    tab.click("Fast")
    tab.click("Start over")
    expect tab.texts(css(".times")) == ["Par 23 s · Best 21.9 s"]
  }

  tab.set_frame_rate(50)
  tab.click("Start the winch")
  wait(pause_after)
  tab.click("Pause")
  tab.click("Clamp BD")
  expect forecast_line(tab) == said and outlooks(tab) == ["Will arrive after 23.0 s."]
}

test "the forecast counts from the start of the game, and goes once it has come true" {
  tab = open_web_named("5. Parting ways")
  expect forecast_line(tab) == "If nothing changes: Pip and Moss will go hungry."
  move_clamp(tab, "CD", "BD")
  for _ in 0..2 { run_to_a_stop(tab) }
  expect clock(tab) == "4.4 s"
  move_clamp(tab, "AB", "CE")
  run_to_a_stop(tab)
  expect clock(tab) == "10.7 s"
  tab.click("Turn B, which points to C")
  move_clamp(tab, "BD", "DF")
  expect outlooks(tab) == ["Will arrive after 29.5 s.", "Will arrive after 32.7 s."]
  expect forecast_line(tab) == "If nothing changes: a win in 36.7 s, with no star."

  play_out(tab)
  expect advice(tab) == "Every ant is fed, in 36.7 s! Make it 34 s for a star."
  expect forecast_line(tab) is none
}

test "the forecast names just the ants that won't be fed, even one that's already worn out" {
  tab = open_web_named("6. One must give")
  expect forecast_line(tab) == "If nothing changes: Moss will go hungry."
  tab.click("7. Rush hour")
  expect forecast_line(tab) == "If nothing changes: Pip, Moss and Rue will go hungry."

  tab.click("Pause at knots")
  tab.click("Start the winch")
  expect becomes_true(60s, () => clock(tab) == "50.0 s")
  expect tab.texts(css(".strength"))[0] == "Worn out"
  expect forecast_line(tab) == "If nothing changes: Pip, Moss and Rue will go hungry."
}

test "after any presses, a game that's left alone ends just as the forecast said" {
  set_time_limit(120s)
  number = each(0..levels.all.size)
  chosen = levels.all[number]
  tab = open_web(number)
  tab.click("Pause at knots")

  var rng = random.new(10 * number + each(1, 2, 3))
  for _ in 0..3 {
    tab.press_in("Clamp {chosen.design.spans[rng.below(chosen.design.spans.size)].name()}", "enter")
    knot = css("[aria-label^='Turn {design.letter(rng.below(2 * chosen.design.knots.size))}']")
    if tab.count(knot) == 1 { tab.press_in(knot, "enter") }
    tab.press("p")
    wait(1s)
    tab.press(if rng.below(4) == 0 { "b" } else { "p" })
  }

  said = forecast_line(tab)?.strip_prefix("If nothing changes: ") else panic("not a forecast")
  play_out(tab)
  if said.strip_prefix("a win in ") is some(rest) {
    expect advice(tab).contains(" is fed, in {rest.cut(',').0}! ")
    expect advice(tab).ends_with("earns a star.") == rest.ends_with(", with a star.")
  } else {
    expect advice(tab) == "{said.replace("will go", "went")} Go back a knot, or try again."
  }
}

test "on a phone, the whole board, the forecast and the winch's button fit the screen together" {
  set_time_limit(120s)
  number = each(0..levels.all.size)
  tab = open_web(number)
  tab.resize(390, 800)
  tab.click("Fast")

  // The advice is longest when the winch has paused at a knot.
  while forecast_line(tab) is not none {
    [board, line, button] = tab.bounding_boxes(css(".board, .prospect, .winch-button"))
      else panic("one of the three is missing")
    expect board.y + board.height <= line.y + 0.5 and line.y + line.height <= button.y
    expect button.y + button.height - board.y <= 800.0
    run_to_a_stop(tab)
  }
}

test "the buttons stay where they are as the forecast changes, or goes for Show me" {
  set_time_limit(120s)
  tab = open_web_named("8. The orb web")
  tab.resize(each(390, 1280), 800)
  var heights = Set<Text>()
  for pressed in ["Start over", "Show me", "1. First crumb", "Clamp BD"] {
    tab.press_in(pressed, "enter")
    drop = tab.bounding_box(css(".winch-button")).y - tab.bounding_box(css(".board")).y
    heights.add(drop.to_fixed(0))
  }

  expect heights.size == 1
}
