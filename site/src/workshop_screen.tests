import test_tabs { BrowserTab, css, open_tab, wait }
import ./helpers {
  clock, cut_off, faults_in_any_window, figures, forecast_line, open_my_webs, open_shelf, outlooks,
  span_tags, times_shown,
}
import ./levels
import ./samples { corner, largest, won_corner }
import ./storage_helpers { webs_key }
import ./workshop_helpers { edit_corner, faults_shown, measures, open_workshop }

with test_tabs

fn place(tab: BrowserTab, knot: Str, x: Int, y: Int) {
  tab.type("{knot}'s x", "{x}")
  tab.type("{knot}'s y", "{y}")
}

fn join(tab: BrowserTab, from: Str, to: Str) {
  tab.type("Join from", from)
  tab.type("Join to", to)
  tab.click("Join")
}

test "the cards and the chart follow each edit, and nothing enters the logbook" {
  tab = open_workshop("Copy The old paradox")
  expect outlooks(tab) == ["Will arrive after 25.6 s."]
  tab.type("Winch, cm/s", "20")
  expect outlooks(tab) == ["Will fall 89 cm short. Needs 55 s."]
  tab.type("Pip's strength", "60")
  expect outlooks(tab) == ["Will arrive after 54.1 s."] and figures(tab)[..2] == ["20 cm", "101 cm"]
  tab.type("Winch, cm/s", "25")
  tab.type("Pip's strength", "120")
  expect outlooks(tab) == ["Will arrive after 119.4 s."] and figures(tab)[1] == "221 cm"
  expect tab.stored_keys(:local) == [webs_key]
}

test "Corner can be made from a single rope, and is there after a reload" {
  tab = open_workshop("Start from a single rope")
  tab.type("Title", "Corner")
  tab.click("Add a knot")
  place(tab, "C", 40, 30)
  join(tab, "B", "C")
  join(tab, "A", "C")
  tab.type("BC's rubber", "soft")
  tab.type("AC's rubber", "stiff")
  tab.click("Clamp on AC")
  tab.type("B points to", "C")
  tab.type("Winch, cm/s", "18")
  tab.type("Pip's crumb", "C")
  tab.type("Pip's strength", "40")
  expect measures(tab) == ["AB 40 cm +6.0/s", "BC 30 cm +12.0/s", "AC 50 cm"]

  tab.reload()
  tab.click("My webs")
  tab.click("Play Corner")
  expect span_tags(tab) == ["40 cm +6.0/s", "30 cm +12.0/s", "50 cm"]
  tab.click("Clamp BC")
  expect forecast_line(tab) == "If nothing changes: a win in 39.5 s."
}

test "a copy of each of the eight is playable, has no par, and left alone ends as its original does" {
  set_time_limit(120s)
  number = each(0..levels.all.size)
  title = levels.all[number].title
  tab = open_tab("/")
  tab.click("{number + 1}. {title}")
  original = (outlooks(tab), figures(tab), span_tags(tab))

  tab.click("Workshop")
  tab.click("Copy {title}")
  expect outlooks(tab) == original.0
  tab.click("Play this web")
  expect (outlooks(tab), figures(tab), span_tags(tab)) == original
  expect tab.texts(css(".briefing h2")) == ["Copy of {title}"] and times_shown(tab) == []
}

test "a copy is called one just when that fits in 30 characters" {
  (original, copied) = each(
    ("The long way round, II", "Copy of The long way round, II"),
    ("The long way round, III", "The long way round, III"),
  )
  tab = open_my_webs([(original, corner)])
  tab.click("Workshop")
  tab.click("Copy {original}")
  expect tab.value("Title") == copied
}

test "a title of spaces makes a draft, which keeps its cards and its times" {
  times = "Par 45 s · Best 39.5 s"
  tab = open_shelf([won_corner().with_par(45)])
  tab.click("Edit Corner")
  tab.type("Title", "   ")
  expect faults_shown(tab) == ["The title must have 1 to 30 characters."]
  expect tab.is_disabled("Play this web") and not tab.is_visible("Copy link")
  expect tab.texts(css(".who")) == ["Pip A to C"] and times_shown(tab) == [times]

  tab.reload()
  tab.click("My webs")
  expect tab.texts(css(".own-title, .own-web .badge")) == ["Untitled", "Draft"]
  expect times_shown(tab) == [times]
  tab.click("Edit Untitled")
  tab.type("Title", "Bend")
  expect tab.is_visible("Copy link") and times_shown(tab) == [times]
}

fn expect_draft(tab: BrowserTab, fault: Str) {
  expect faults_shown(tab) == [fault] and tab.is_disabled("Play this web") and outlooks(tab) == []
  tab.reload()
  tab.click("My webs")
  expect tab.is_visible("Draft")
  tab.click("Edit Corner")
  expect faults_shown(tab) == [fault]
}

fn expect_playable(tab: BrowserTab) {
  expect faults_shown(tab) == [] and tab.is_enabled("Play this web") and outlooks(tab).size == 1
}

test "a draft says what's wrong and where, and is still a draft after a reload" {
  set_time_limit(120s)
  tab = edit_corner()
  place(tab, "B", 25, 0)
  expect_playable(tab)
  place(tab, "B", 24, 0)
  expect_draft(tab, "B is too near AC. It must be 15 cm away.")
  place(tab, "B", 40, 0)

  tab.click("Add a knot")
  place(tab, "D", 0, 30)
  expect_draft(tab, "D isn't joined to the rest.")
  join(tab, "B", "D")
  expect_draft(tab, "BD crosses AC.")
  tab.click("Cut BD")
  join(tab, "C", "D")
  expect_playable(tab)
  tab.click("Remove D")

  for pressed in ["Clamp on AB", "Clamp on BC", "Cut AC"] { tab.click(pressed) }
  expect_draft(tab, "No span is free. Take a clamp off one.")
  tab.click("Clamp on AB")
  tab.click("Remove C")
  expect_draft(tab, "Pip has no crumb. Choose a knot for it.")
  tab.type("Pip's crumb", "B")

  place(tab, "B", 20, 0)
  expect_playable(tab)
  place(tab, "B", 19, 0)
  expect_draft(tab, "A is too near B. Knots must be 20 cm apart.")
}

test "a game starts over when another tab edits its web, and earns that web nothing" {
  set_time_limit(120s)
  player = edit_corner()
  player.click("Play this web")
  player.click("Clamp BC")
  player.set_frame_rate(5)
  player.click("Pause at knots")
  player.click("Start the winch")

  maker = open_tab("/")
  maker.click("My webs")
  maker.click("Edit Corner")
  wait(39s)
  maker.type("Winch, cm/s", "19")
  wait(2s)
  expect clock(player) == "0.0 s" and player.is_visible("+19 cm/s")
  expect times_shown(player) == [] and times_shown(maker) == []
}

test "the largest web with the widest title fits any window, on every screen that shows it" {
  set_time_limit(120s)
  title = "W".repeat(30)
  tab = open_my_webs([(title, largest)])
  (pressed, parts): (List<Text>, List<Str>) = each(
    ([], [".own-web"]),
    (["Workshop"], [".original"]),
    (["Play {title}"], [".briefing"]),
    (["Edit {title}"], [".stage", ".tools > *", ".panel", ".part", ".part > *", ".captions > *"]),
  )
  for button in pressed { tab.click(button) }
  expect faults_in_any_window(tab, _ => cut_off(tab, parts + ["html", ".masthead"])) == []
}

test "no run of presses breaks the workshop" {
  set_time_limit(120s)
  tab = edit_corner()
  tab.set_frame_rate(5)
  tab.run_random_steps(120)
}

test "a web that has become a draft can't be played on, and the page says so" {
  tab = edit_corner()
  tab.click("Play this web")
  tab.click("Edit Corner")
  tab.type("Winch, cm/s", "101")
  tab.click("Play")
  expect tab.texts(css(".briefing h2")) == ["1. First crumb"]
  expect tab.is_visible("Your web is a draft now, so it can't be played.")
}

test "on a phone, a web that's chosen from far down the page opens at its top" {
  set_time_limit(120s)
  tab = open_tab("/")
  tab.resize(390, 500)
  tab.click("Workshop")
  tab.click("Copy The orb web")
  wait(1s)
  expect 0.0 < tab.bounding_box("Title").y < 300.0
}
