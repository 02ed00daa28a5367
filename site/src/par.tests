// Par on a web of your own: winning one, choosing one, losing it to an edit and sending it.
import test_tabs { BrowserTab, css, open_tab, wait }
import ./helpers {
  advice, clamped, clock, cut_off, faults_in_any_window, forecast_line, link_from, open_my_webs,
  open_shelf, play_corner, play_out, span_tags, star_count, times_shown,
  win_corner_against_the_odds, win_corner_slowly,
}
import ./samples { corner, won_corner }
import ./storage_helpers { logbook_key, saved_logbook, store_webs, webs_key }
import ./words
import ./workshop_helpers {
  edit_corner_won_against_the_odds, move_to_chromium, par_field, winch_field,
}

with test_tabs

fn choose(tab: BrowserTab, par: Str) {
  tab.type(par_field, par)
  tab.focus("Title")
}

fn corner_with_par_40() -> BrowserTab {
  tab = edit_corner_won_against_the_odds()
  choose(tab, "40")
  tab
}

fn note(tab: BrowserTab) -> Text { tab.texts(css(".par-note")).join("") }

fn start_by(tab: BrowserTab, pressed: Str) {
  tab.click("Play")
  tab.click("Start over")
  tab.click(pressed)
}

fn win_by(tab: BrowserTab, pressed: Str) {
  start_by(tab, pressed)
  play_out(tab)
}

fn expect_show_me_takes(tab: BrowserTab, time: Str) {
  tab.set_frame_rate(5)
  tab.click("Show me")
  wait(38s)
  expect advice(tab) == "That's one way to do it, in {time}."
}

test "a web has no par until it's won, and then par is the fastest win, even after a reload" {
  set_time_limit(120s)
  tab = play_corner()
  expect span_tags(tab) == ["40 cm +6.0/s", "30 cm +12.0/s", "50 cm"]
  expect times_shown(tab) == []
    and not tab.is_visible("Show me")
    and not tab.is_visible("Copy link")
  expect forecast_line(tab) == "If nothing changes: Pip will go hungry."
  tab.click("Clamp BC")
  expect forecast_line(tab) == "If nothing changes: a win in 39.5 s."
  play_out(tab)
  expect advice(tab) == "Pip is fed, in 39.5 s! That sets par at 40 s, and earns a star."
  expect times_shown(tab) == ["Par 40 s · Best 39.5 s"] and tab.is_visible("Show me")

  tab.click("Try again")
  win_corner_against_the_odds(tab)
  expect advice(tab)
    == "Pip is fed, in 37.0 s! To be exact it's 37.04 s, which sets par at 38 s and earns a star."
  expect times_shown(tab) == ["Par 38 s · Best 37.0 s"] and tab.is_visible("Against the odds")

  tab.click("Start over")
  win_corner_slowly(tab)
  expect advice(tab) == "Pip is fed, in 39.5 s! Make it 38 s for a star."

  tab.reload()
  expect tab.count(css(".medal")) == 0
  tab.click("My webs")
  expect times_shown(tab) == ["Par 38 s · Best 37.0 s"] and star_count(tab) == 1
  expect saved_logbook(tab).entries.map(it => (it.level_title, words.clock(it.trip.ticks())))
    == [("Corner", "37.0 s"), ("Corner", "39.5 s")]

  tab.click("Play Corner")
  tab.set_frame_rate(5)
  tab.click("Show me")
  expect clamped(tab, "AB BC AC") == ["AB"]
  wait(38s)
  expect advice(tab) == "That's one way to do it, in 37.0 s."
}

test "going back a knot from a win plays on against the par that it set" {
  set_time_limit(120s)
  tab = play_corner()
  win_corner_slowly(tab)
  tab.click("Back a knot")
  expect forecast_line(tab) == "If nothing changes: a win in 39.5 s, with a star."
}

test "a new title keeps par and the best time, and any other edit clears them until it's undone" {
  set_time_limit(120s)
  tab = edit_corner_won_against_the_odds()
  trips = tab.stored(:local, logbook_key)
  tab.type("Title", "First crumb")
  tab.click("Play")
  expect tab.texts(css(".briefing h2")) == ["First crumb"]
    and times_shown(tab) == ["Par 38 s · Best 37.0 s"]
  tab.click("1. First crumb")
  expect times_shown(tab) == ["Par 23 s"]

  tab.click("Workshop")
  for typed in ["1", "19"] { tab.type("Winch, cm/s", typed) }
  tab.click("Play this web")
  expect times_shown(tab) == []
    and not tab.is_visible("Show me")
    and not tab.is_visible("Copy link")
  expect trips is not none and tab.stored(:local, logbook_key) == trips

  tab.click("Workshop")
  tab.press("ctrl+z")
  expect tab.value("Winch, cm/s") == "18"
  tab.click("Play")
  expect times_shown(tab) == ["Par 38 s · Best 37.0 s"]
    and tab.is_visible("Show me")
    and tab.is_visible("Copy link")
}

test "a won web has a Par field, and the par that's chosen is shown everywhere" {
  set_time_limit(120s)
  tab = open_my_webs([("Corner", corner)])
  tab.click("Edit Corner")
  expect not tab.is_visible(par_field)
  tab.click("Play this web")
  win_corner_against_the_odds(tab)
  start_by(tab, "Clamp BC")
  expect forecast_line(tab) == "If nothing changes: a win in 39.5 s, with no star."
  tab.click("Workshop")
  expect tab.is_visible(par_field) and tab.value(par_field) == ""
  expect times_shown(tab) == ["Par 38 s · Best 37.0 s"]

  tab.type(par_field, "40")
  expect times_shown(tab) == ["Par 40 s · Best 37.0 s"] and star_count(tab) == 1
  tab.click("Play")
  expect forecast_line(tab) == "If nothing changes: a win in 39.5 s, with a star."

  if each(false, true) { tab.reload() }
  for pressed in ["My webs", "Edit Corner", "Play this web"] {
    tab.click(pressed)
    expect times_shown(tab) == ["Par 40 s · Best 37.0 s"] and star_count(tab) == 1
    if pressed == "Edit Corner" { expect tab.value(par_field) == "40" }
  }

  expect_show_me_takes(tab, "37.0 s")
}

test "a faster win is the best time and Show me, and leaves a chosen par alone" {
  set_time_limit(120s)
  tab = corner_with_par_40()
  win_by(tab, "Turn A, which points to B")
  expect advice(tab) == "Pip is fed, in 10.0 s! That's within par, and earns a star."
  expect times_shown(tab) == ["Par 40 s · Best 10.0 s"]
  expect_show_me_takes(tab, "10.0 s")

  tab.click("Workshop")
  choose(tab, "12")
  win_by(tab, "Clamp BC")
  expect advice(tab) == "Pip is fed, in 39.5 s! Make it 12 s for a star."

  tab.click("Workshop")
  tab.type(par_field, "")
  expect times_shown(tab) == ["Par 10 s · Best 10.0 s"]
  for (pressed, text, par) in [
    ("Undo", "12", 12), ("Undo", "40", 40), ("Undo", "", 10), ("Redo", "40", 40),
  ] {
    tab.click(pressed)
    expect tab.value(par_field) == text and times_shown(tab) == ["Par {par} s · Best 10.0 s"]
  }
}

test "once par is chosen, nothing says that a win sets it" {
  set_time_limit(120s)
  is_chosen = each(false, true)
  tab = if is_chosen { corner_with_par_40() } else { edit_corner_won_against_the_odds() }
  var seen = ""
  for pressed in ["Play", "My webs", "Workshop", "New web", "How to play"] {
    tab.click(pressed)
    seen += tab.screen()
  }

  expect ["sets par", "fastest win"].all(it => seen.contains(it) != is_chosen)
  expect not seen.contains("set its par") and not seen.contains("sets its par")
}

test "a link carries the chosen par, which its receiver can't change" {
  set_time_limit(120s)
  maker = corner_with_par_40()
  address = link_from(maker)
  friend = open_tab(address, browser: "friend")
  expect times_shown(friend) == ["Par 40 s"] and not friend.is_visible(par_field)
  expect_show_me_takes(friend, "37.0 s")
  win_by(friend, "Clamp BC")
  expect advice(friend) == "Pip is fed, in 39.5 s! That's within par, and earns a star."
  expect link_from(friend) == address

  friend.visit(address)
  maker.type(par_field, "45")
  friend.visit(link_from(maker))
  friend.click("My webs")
  expect times_shown(friend) == ["Par 45 s", "Par 40 s · Best 39.5 s"] and star_count(friend) == 1
  friend.click(css(".own-web:nth-child({each(1, 2)}) [aria-label='Edit a copy of Corner']"))
  expect friend.is_visible("Title")
    and times_shown(friend) == []
    and not friend.is_visible(par_field)
}

test "a new title keeps a chosen par, and any other edit clears it until it's undone" {
  set_time_limit(120s)
  tab = corner_with_par_40()
  tab.type("Title", "Bend")
  expect times_shown(tab) == ["Par 40 s · Best 37.0 s"]
  tab.type("Winch, cm/s", "17")
  expect times_shown(tab) == []
    and not tab.is_visible(par_field)
    and not tab.is_visible("Copy link")
  tab.click("Play")
  expect not tab.is_visible("Show me")

  tab.click("Workshop")
  tab.click("Undo")
  expect times_shown(tab) == ["Par 40 s · Best 37.0 s"]
    and tab.value(par_field) == "40"
    and tab.is_visible("Copy link")
  tab.click("Play")
  expect tab.is_visible("Show me")

  tab.click("Workshop")
  tab.type("Winch, cm/s", "17")
  win_by(tab, "Clamp BC")
  tab.click("Workshop")
  expect times_shown(tab) == ["Par 37 s · Best 36.6 s"] and tab.value(par_field) == ""
}

test "a copy of a web with a chosen par has none, even once it's won" {
  set_time_limit(120s)
  tab = corner_with_par_40()
  for pressed in ["New web", "Copy Corner", "Play this web"] { tab.click(pressed) }
  win_corner_against_the_odds(tab)
  expect times_shown(tab) == ["Par 38 s · Best 37.0 s"]
}

test "anything but 1 to 150 is refused with the reason, and is no edit" {
  set_time_limit(120s)
  tab = corner_with_par_40()
  for text in ["151", "42.5", "0", "-5", "4e1", "forty", "4 0", "9".repeat(30)] {
    for size in 0..=text.size { tab.type(par_field, text[..size]) }
    expect tab.value(par_field) == text and times_shown(tab) == ["Par 40 s · Best 37.0 s"]
    tab.focus("Title")
    expect note(tab) == "Par must be whole seconds from 1 to 150, not “{text}”."
    expect tab.value(par_field) == "40" and times_shown(tab) == ["Par 40 s · Best 37.0 s"]
  }

  tab.click("Undo")
  expect tab.value(par_field) == "" and tab.is_disabled("Undo")
  expect note(tab) == "Choose whole seconds from 1 to 150, or leave it empty."

  tab.type(par_field, "150")
  expect times_shown(tab) == ["Par 150 s · Best 37.0 s"]
  expect times_shown(open_tab(link_from(tab), browser: "friend")) == ["Par 150 s"]
}

test "the reason for a refused par outlasts other typing, until par changes" {
  tab = open_shelf([won_corner()])
  tab.click("Edit Corner")
  tab.type(par_field, "151")
  expect tab.attribute(par_field, "aria-invalid") == "true"
  if each(false, true) {
    tab.type(winch_field, "")
    expect tab.attribute(par_field, "aria-invalid") == "false"
  }

  expect note(tab) == "Par must be whole seconds from 1 to 150, not “151”."
  store_webs(tab, [won_corner().with_par(50)])
  expect note(tab) == "Choose whole seconds from 1 to 150, or leave it empty."
  expect tab.value(par_field) == "50" and tab.attribute(par_field, "aria-invalid") == "false"
}

test "a par can be typed a key at a time, and its field fits any window" {
  set_time_limit(120s)
  tab = edit_corner_won_against_the_odds()
  move_to_chromium(tab)
  tab.focus(par_field)
  for key in ["4", "0", "enter", "backspace", "backspace", "1", "5", "1"] { tab.press(key) }
  expect tab.value(par_field) == "151" and times_shown(tab) == ["Par 40 s · Best 37.0 s"]
  expect faults_in_any_window(tab, _ => cut_off(tab, ["html", ".heading", ".par > *"])) == []
  tab.press("backspace")
  expect tab.value(par_field) == "15" and times_shown(tab) == ["Par 15 s · Best 37.0 s"]
}

test "a par that's faster than the best time has no star, and no link until it's met" {
  set_time_limit(120s)
  tab = edit_corner_won_against_the_odds()
  choose(tab, "37")
  expect times_shown(tab) == ["Par 37 s · Best 37.04 s"] and star_count(tab) == 0
  why = "A link's Show me must win within par. To share this web, win it faster, or make par 38 s or more."
  tab.click("Copy link")
  expect note(tab) == why and tab.is_visible("No link was copied. {why}") and tab.copied() is none

  win_by(tab, "Turn A, which points to B")
  expect times_shown(tab) == ["Par 37 s · Best 10.0 s"] and star_count(tab) == 1
  expect times_shown(open_tab(link_from(tab), browser: "friend")) == ["Par 37 s"]
}

test "Show me doesn't seem to meet a par that it misses, and the clock stays in tenths" {
  set_time_limit(120s)
  tab = edit_corner_won_against_the_odds()
  for (par, time) in [("37", "37.04 s"), ("38", "37.0 s"), ("36", "37.0 s")] {
    choose(tab, par)
    tab.click("Play")
    expect_show_me_takes(tab, time)
    expect clock(tab) == "37.0 s"
    tab.click("Workshop")
  }
}

test "one tab's par never erases another's win, and Undo never erases another's par" {
  set_time_limit(120s)
  one = edit_corner_won_against_the_odds()
  one.type(par_field, "4")
  other = open_tab("/")
  for pressed in ["My webs", "Play Corner"] { other.click(pressed) }
  win_by(other, "Turn A, which points to B")
  choose(one, "45")
  expect times_shown(other) == ["Par 45 s · Best 10.0 s"] and one.is_enabled("Undo")

  other.click("Edit Corner")
  choose(other, "50")
  expect one.value(par_field) == "50" and one.is_disabled("Undo")
}

test "a web that was saved before pars could be chosen has its par, and an empty field" {
  text = `{"webs":[[1,{"title":"Corner","design":{"knots":[{"x":0,"y":0,"arrow":0},`
    + `{"x":40,"y":0,"arrow":1},{"x":40,"y":30,"arrow":1}],"spans":[`
    + `{"from":0,"to":1,"stiffness":"firm"},{"from":1,"to":2,"stiffness":"soft"},`
    + `{"from":0,"to":2,"stiffness":"stiff"}],"clamps":[2],"winch":18,"ants":[`
    + `{"name":"pip","nest":0,"crumb":2,"strength":40,"start":0}]},"win":{"moves":[`
    + `{"tick":0,"move":{"clamp":[0,0]}},{"tick":400,"move":{"clamp":[0,1]}}],"ticks":1852},`
    + `"best_ticks":1852,"is_received":false}]],"next_id":2}`
  tab = open_tab("/")
  tab.store(:local, webs_key, text)
  tab.reload()
  for pressed in ["My webs", "Edit Corner"] { tab.click(pressed) }
  expect times_shown(tab) == ["Par 38 s · Best 37.0 s"] and tab.value(par_field) == ""
}
