import test_tabs { BrowserTab, css, open_tab, wait }
import ./edits { edited }
import ./helpers {
  advice, clamped, clock, link_from, open_my_webs, play_corner, play_out, star_count, times_shown,
  win_corner_against_the_odds,
}
import ./link { Contents }
import ./replay { TimedMove }
import ./samples { corner }

with test_tabs

fn win_corner() -> BrowserTab {
  maker = play_corner()
  win_corner_against_the_odds(maker)
  maker
}

fn win_in_ten_seconds(tab: BrowserTab) {
  tab.click("Start over")
  tab.click("Turn A, which points to B")
  play_out(tab)
}

fn everything_saved(tab: BrowserTab) -> List<(Text, Text?)> {
  tab.stored_keys(:local).map(key => (key, tab.stored(:local, key)))
}

fn titles(tab: BrowserTab) -> List<Text> { tab.texts(css(".own-title")) }

test "a link opens ready to play, with the sender's par and Show me, and is added once" {
  set_time_limit(120s)
  maker = win_corner()
  address = link_from(maker)
  friend = open_tab(address, browser: "friend")
  expect titles(friend) == ["Corner"] and clock(friend) == "0.0 s"
  expect clamped(friend, "AB BC AC") == ["AC"]
  expect times_shown(friend) == ["Par 38 s"] and star_count(friend) == 0

  as_received = everything_saved(friend)
  friend.set_frame_rate(10)
  friend.click("Show me")
  wait(7950ms)
  expect (clock(friend), clamped(friend, "AB BC AC")) == ("7.9 s", ["AB"])
  wait(100ms)
  expect (clock(friend), clamped(friend, "AB BC AC")) == ("8.0 s", ["BC"])
  wait(30s)
  expect advice(friend) == "That's one way to do it, in 37.0 s."
  expect everything_saved(friend) == as_received

  win_in_ten_seconds(friend)
  expect advice(friend) == "Pip is fed, in 10.0 s! That's within par, and earns a star."
  expect times_shown(friend) == ["Par 38 s · Best 10.0 s"] and star_count(friend) == 1
  expect link_from(friend) == address

  friend.visit(address)
  expect clock(friend) == "0.0 s"
  friend.click("My webs")
  expect titles(friend) == ["Corner"] and times_shown(friend) == ["Par 38 s · Best 10.0 s"]

  win_in_ten_seconds(maker)
  expect times_shown(maker) == ["Par 10 s · Best 10.0 s"]
  expect times_shown(open_tab(link_from(maker), browser: "second")) == ["Par 10 s"]
  expect times_shown(open_tab(address, browser: "third")) == ["Par 38 s"]
  maker.visit(address)
  expect times_shown(maker) == ["Par 38 s"]
}

// It wins in 39.5 s.
const one_move_link = Contents {
  title: "Corner",
  design: corner,
  moves: [TimedMove { tick: 0, move: :clamp(0, 1) }],
}

test "editing a web that came by a link makes a copy, with no par" {
  tab = open_tab("/#{one_move_link.code()}")
  tab.click("Edit a copy of Corner")
  expect times_shown(tab) == [] and not tab.is_visible("Copy link")
  tab.type("Winch, cm/s", "19")
  tab.click("My webs")
  expect titles(tab) == ["Copy of Corner", "Corner"] and times_shown(tab) == ["Par 40 s"]
}

test "a deleted web doesn't come back at a reload" {
  tab = open_tab("/#{one_move_link.code()}")
  tab.click("My webs")
  tab.click("Delete Corner")
  tab.click("Delete")
  tab.reload()
  tab.click("My webs")
  expect titles(tab) == []
}

test "a bad link is explained, changes nothing saved, and leaves the page usable" {
  set_time_limit(120s)
  whole = one_move_link.code()
  all_clamped = edited(edited(corner, :set_clamp(0, true)), :set_clamp(1, true))
  (code, explanation) = each(
    (
      Text(whole[..whole.size / 2]),
      "It can't be read. Part of it may be missing, so ask for it again.",
    ),
    (
      Contents { ..one_move_link, design: edited(corner, :set_winch(101)) }.code(),
      "Its web breaks a limit. The winch must pull 1 to 100 cm/s, not 101.",
    ),
    (
      Contents { ..one_move_link, design: all_clamped }.code(),
      "Its web breaks a limit. No span is free. Take a clamp off one.",
    ),
    (
      Contents { ..one_move_link, moves: [TimedMove { tick: 0, move: :clamp(0, 3) }] }.code(),
      "Its solution makes a move that isn't allowed.",
    ),
    (
      Contents { ..one_move_link, moves: [] }.code(),
      "Its solution doesn't win: an ant goes hungry.",
    ),
    (
      Contents { ..one_move_link, par: 151 }.code(),
      "Its web breaks a limit. Par must be whole seconds from 1 to 150, not 151.",
    ),
    (Contents { ..one_move_link, par: 39 }.code(), "Its solution doesn't win within its par."),
  )

  is_new_browser = each(false, true)
  before = if is_new_browser { [] } else { everything_saved(open_my_webs([("Mine", corner)])) }
  tab = open_tab("/#{code}")
  expect tab.texts(css(".refusal p")) == ["That link couldn't be opened. {explanation}"]
  expect everything_saved(tab) == before

  tab.click("Clamp BD")
  expect clamped(tab, "AC BD") == ["BD"]
  tab.click("Dismiss")
  expect tab.count(css(".refusal")) == 0
}

test "a title comes through a link just as it was typed" {
  set_time_limit(120s)
  title = "Zoë's <b>web</b> & #1?"
  maker = win_corner()
  maker.click("Edit Corner")
  maker.type("Title", title)
  friend = open_tab(link_from(maker), browser: "friend")
  expect titles(friend) == [title] and friend.count(css("b")) == 0
}

test "a link can still be played when there's no room to save it" {
  tab = open_tab("/")
  tab.set_storage_full(true)
  tab.visit("/#{one_move_link.code()}")
  expect titles(tab) == ["Corner"] and times_shown(tab) == ["Par 40 s"]
}
