import test_tabs { BrowserTab, css, open_tab, wait }
import ./helpers { advice, clock, play_out, times_shown, web_title }

with test_tabs

test "a win within par earns a star, leads to the next web, and is remembered" {
  tab = open_tab("/")
  tab.click("Clamp BD")
  play_out(tab)
  expect advice(tab) == "Pip is fed, in 21.9 s! That's within par, and earns a star."
  tab.click("Next web")
  expect web_title(tab) == "2. The old paradox" and clock(tab) == "0.0 s"

  tab.reload()
  expect web_title(tab) == "2. The old paradox"
  tab.click("1. First crumb, solved within par")
  expect times_shown(tab) == ["Par 23 s · Best 21.9 s"]
}

// AB takes 5.8 s with the clamp on it. BD is 109.3 cm by then, which takes 21.9 s more.
fn win_slowly(tab: BrowserTab) {
  tab.click("Clamp AB")
  if not tab.is_checked("Pause at knots") { tab.click("Pause at knots") }
  tab.click("Start the winch")
  wait(7s)
  tab.click("Clamp BD")
  play_out(tab)
}

test "a slower win has no star, and never replaces a faster one" {
  tab = open_tab("/")
  win_slowly(tab)
  expect advice(tab) == "Pip is fed, in 27.7 s! Make it 23 s for a star."
  expect tab.is_visible("1. First crumb, solved")

  tab.click("Start over")
  tab.click("Clamp BD")
  play_out(tab)
  tab.click("Start over")
  win_slowly(tab)
  expect times_shown(tab) == ["Par 23 s · Best 21.9 s"]
}

test "a loss names who went hungry, and sets no record" {
  tab = open_tab("/")
  tab.click("6. One must give")
  play_out(tab)
  expect advice(tab) == "Moss went hungry. Go back a knot, or try again."
  tab.click("Try again")
  expect clock(tab) == "0.0 s" and times_shown(tab) == ["Par 16 s"]
}

test "choosing another web stops the winch, and choosing the same one changes nothing" {
  tab = open_tab("/")
  tab.click("Start the winch")
  wait(1s)
  tab.click("1. First crumb")
  expect clock(tab) == "1.0 s"
  tab.click("8. The orb web")
  wait(1s)
  expect clock(tab) == "0.0 s" and tab.count(css(".ant")) == 4
}

// At 50 frames a second, each frame plays one tick, and the first only starts the clock.
fn clamp_bd_after(tab: BrowserTab, ticks: Int) {
  tab.set_frame_rate(50)
  tab.click("Start the winch")
  wait(20ms * ticks + 10ms)
  tab.click("Pause")
  tab.click("Clamp BD")
  play_out(tab)
}

test "a win that's just over par shows why it has no star, and one in exactly par has one" {
  tab = open_tab("/")
  clamp_bd_after(tab, 33)
  expect advice(tab) == "Pip is fed, in 23.04 s! Make it 23 s for a star."
  expect times_shown(tab) == ["Par 23 s · Best 23.04 s"]
    and tab.is_visible("1. First crumb, solved")

  tab.reload()
  tab.click("1. First crumb, solved")
  clamp_bd_after(tab, 32)
  expect advice(tab) == "Pip is fed, in 23.0 s! That's within par, and earns a star."
  expect times_shown(tab) == ["Par 23 s · Best 23.0 s"]
  expect tab.is_visible("1. First crumb, solved within par")
}
