import test_tabs { BrowserTab, becomes_true, css, open_tab, wait }
import ./edits { edited }
import ./helpers {
  advice, clamped, clock, link_from, open_my_webs, play_corner, play_out, run_for, times_shown,
  win_corner_slowly,
}
import ./samples { corner, largest }
import ./storage_helpers { saved_logbook }
import ./workshop_helpers { open_workshop }

with test_tabs

test "webs with the same title have their own pars and their own trips" {
  set_time_limit(120s)
  tab = open_my_webs([("First crumb", corner), ("First crumb", corner)])
  for place in [1, 2] {
    expect times_shown(tab).size == place - 1
    tab.click(css(".own-web:nth-child({place}) [aria-label^='Play']"))
    win_corner_slowly(tab)
    expect tab.count(css(".medal")) == 0
    tab.click("My webs")
  }

  expect saved_logbook(tab).entries.size == 2
}

test "deleting a web asks first, ends its game, and leaves its trips" {
  set_time_limit(120s)
  tab = play_corner()
  play_out(tab)
  tab.click("My webs")
  tab.click("Delete Corner")
  tab.click("Cancel")
  expect tab.texts(css(".own-title")) == ["Corner"]

  tab.click("Delete Corner")
  tab.click("Delete")
  expect tab.count(css(".own-web")) == 0 and tab.count(css(".empty")) == 1
  tab.click("Play")
  expect tab.texts(css(".briefing h2")) == ["1. First crumb"]
  expect saved_logbook(tab).entries.map(it => it.level_title) == ["Corner"]
}

test "a draft is listed as one, and can't be played" {
  tab = open_my_webs([("Corner", edited(corner, :set_winch(101))), ("", corner)])
  expect tab.texts(css(".own-web .badge")) == ["Draft", "Draft"]
  expect tab.is_disabled("Play Corner") and tab.is_disabled("Play Untitled")
}

test "the largest web's advice is to turn a knot, and left alone all four go hungry" {
  set_time_limit(120s)
  tab = open_my_webs([("Largest", largest)])
  tab.click("Play Largest")
  expect advice(tab) == "This web has no clamps. Press a knot to turn its arrow."
  tab.press_in("Clamp AB", "enter")
  expect tab.is_visible("This web has no clamps.")

  tab.set_frame_rate(4)
  for option in ["Pause at knots", "Fast", "Start the winch"] { tab.click(option) }
  expect becomes_true(60s, () => tab.count(css(".advice.over")) == 1)
  expect clock(tab) == "150.0 s"
  expect advice(tab) == "Pip, Moss, Rue and Tam went hungry. Go back a knot, or try again."
}

fn expect_move_at_tick_33(tab: BrowserTab) {
  tab.set_frame_rate(50)
  tab.click("Show me")
  wait(10ms)
  for tick in 1..=110 {
    wait(20ms)
    expect (tick, clamped(tab, "AC BD CD")) == (tick, [if tick < 33 { "AC" } else { "BD" }])
  }

  tab.set_frame_rate(5)
  wait(22s)
  expect advice(tab) == "That's one way to do it, in 23.0 s."
}

test "Show me replays the maker's win to the tick, without the moves that were undone" {
  set_time_limit(120s)
  tab = open_workshop("Copy First crumb")
  tab.click("Play this web")
  run_for(tab, 100)
  tab.click("Clamp CD")
  tab.click("Back a knot")
  run_for(tab, 33)
  tab.click("Clamp BD")
  play_out(tab)
  expect times_shown(tab) == ["Par 24 s · Best 23.0 s"]

  tab.click("Fast")
  address = link_from(tab)
  expect_move_at_tick_33(tab)

  friend = open_tab(address, browser: "friend")
  expect times_shown(friend) == ["Par 24 s"]
  expect_move_at_tick_33(friend)
}
