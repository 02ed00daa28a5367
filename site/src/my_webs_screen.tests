import test_tabs { BrowserTab, becomes_true, css, wait }
import ./edits { edited }
import ./helpers {
  advice, clamped, clock, forecast_line, open_my_webs, play_out, span_tags, star_count, times_shown,
  win_corner_against_the_odds,
}
import ./samples { corner, largest }
import ./storage_helpers { saved_logbook }
import ./words

with test_tabs

fn play_corner() -> BrowserTab {
  tab = open_my_webs([("Corner", corner)])
  tab.click("Play Corner")
  tab
}

fn win_corner_slowly(tab: BrowserTab) {
  tab.click("Clamp BC")
  play_out(tab)
}

test "a web has no par until it's won, and then par is the fastest win, even after a reload" {
  set_time_limit(120s)
  tab = play_corner()
  expect span_tags(tab) == ["40 cm +6.0/s", "30 cm +12.0/s", "50 cm"]
  expect times_shown(tab) == []
    and not tab.is_visible("Show me")
    and not tab.is_visible("Copy link")
  expect forecast_line(tab) == "If nothing changes: Pip will go hungry."
  tab.click("Clamp BC")
  expect forecast_line(tab) == "If nothing changes: a win in 39.5 s."
  play_out(tab)
  expect advice(tab) == "Pip is fed, in 39.5 s! That sets par at 40 s, and earns a star."
  expect times_shown(tab) == ["Par 40 s · Best 39.5 s"] and tab.is_visible("Show me")

  tab.click("Try again")
  win_corner_against_the_odds(tab)
  expect advice(tab)
    == "Pip is fed, in 37.0 s! To be exact it's 37.04 s, which sets par at 38 s and earns a star."
  expect times_shown(tab) == ["Par 38 s · Best 37.0 s"] and tab.is_visible("Against the odds")

  tab.click("Start over")
  win_corner_slowly(tab)
  expect advice(tab) == "Pip is fed, in 39.5 s! Make it 38 s for a star."

  tab.reload()
  expect tab.count(css(".medal")) == 0
  tab.click("My webs")
  expect times_shown(tab) == ["Par 38 s · Best 37.0 s"] and star_count(tab) == 1
  expect saved_logbook(tab).entries.map(it => (it.level_title, words.clock(it.trip.ticks())))
    == [("Corner", "37.0 s"), ("Corner", "39.5 s")]

  tab.click("Play Corner")
  tab.set_frame_rate(5)
  tab.click("Show me")
  expect clamped(tab, "AB BC AC") == ["AB"]
  wait(38s)
  expect advice(tab) == "That's one way to do it, in 37.0 s."
}

test "going back a knot from a win plays on against the par that it set" {
  set_time_limit(120s)
  tab = play_corner()
  win_corner_slowly(tab)
  tab.click("Back a knot")
  expect forecast_line(tab) == "If nothing changes: a win in 39.5 s, with a star."
}

test "webs with the same title have their own pars and their own trips" {
  set_time_limit(120s)
  tab = open_my_webs([("First crumb", corner), ("First crumb", corner)])
  for place in [1, 2] {
    expect times_shown(tab).size == place - 1
    tab.click(css(".own-web:nth-child({place}) [aria-label^='Play']"))
    win_corner_slowly(tab)
    expect tab.count(css(".medal")) == 0
    tab.click("My webs")
  }

  expect saved_logbook(tab).entries.size == 2
}

test "deleting a web asks first, ends its game, and leaves its trips" {
  set_time_limit(120s)
  tab = play_corner()
  play_out(tab)
  tab.click("My webs")
  tab.click("Delete Corner")
  tab.click("Cancel")
  expect tab.texts(css(".own-title")) == ["Corner"]

  tab.click("Delete Corner")
  tab.click("Delete")
  expect tab.count(css(".own-web")) == 0 and tab.count(css(".empty")) == 1
  tab.click("Play")
  expect tab.texts(css(".briefing h2")) == ["1. First crumb"]
  expect saved_logbook(tab).entries.map(it => it.level_title) == ["Corner"]
}

test "a draft is listed as one, and can't be played" {
  tab = open_my_webs([("Corner", edited(corner, :set_winch(101))), ("", corner)])
  expect tab.texts(css(".own-web .badge")) == ["Draft", "Draft"]
  expect tab.is_disabled("Play Corner") and tab.is_disabled("Play Untitled")
}

test "the largest web's advice is to turn a knot, and left alone all four go hungry" {
  set_time_limit(120s)
  tab = open_my_webs([("Largest", largest)])
  tab.click("Play Largest")
  expect advice(tab) == "This web has no clamps. Press a knot to turn its arrow."
  tab.press_in("Clamp AB", "enter")
  expect tab.is_visible("This web has no clamps.")

  tab.set_frame_rate(4)
  for option in ["Pause at knots", "Fast", "Start the winch"] { tab.click(option) }
  expect becomes_true(60s, () => tab.count(css(".advice.over")) == 1)
  expect clock(tab) == "150.0 s"
  expect advice(tab) == "Pip, Moss, Rue and Tam went hungry. Go back a knot, or try again."
}
