import test_tabs { BrowserTab, css, open_tab, role, wait }
import ./attempt { Attempt }
import ./helpers { advice, clock, cut_off, faults_in_any_window, figures, fit_across, play_out }
import ./levels
import ./logbook { Logbook }
import ./storage_helpers { logbook_key, saved_logbook, saved_text, store_logbook }
import ./trip { Trip }

with test_tabs

fn cells(tab: BrowserTab) -> List<Text> { tab.texts(css(".trips tbody td")) }

// Pip falls short on the first web, and then beats the odds on the second.
fn make_two_trips(tab: BrowserTab) {
  play_out(tab)
  tab.click("2. The old paradox")
  play_out(tab)
  tab.click("Logbook")
}

// The first trip's gap goes from 61 cm to 303, and the second's from 20 cm to 49.6. That's a
// little over the textbook's 49.3, since in each tick the pull comes before the stride.
test "the logbook lists each trip, newest first, and charts the one that's chosen" {
  set_time_limit(120s)
  tab = open_tab("/")
  make_two_trips(tab)
  newer: List<Text> = ["2", "Pip", "The old paradox", "Against the odds", "25.6 s", "×2.5"]
  older: List<Text> = ["1", "Pip", "First crumb", "Fell short", "30.0 s", "×5.0"]
  expect cells(tab) == newer + older
  expect figures(tab)[..2] == ["20 cm", "50 cm"]

  tab.click("Chart of trip 1")
  expect tab.is_visible("Fell 303 cm short. Needed 3 minutes.")
  expect figures(tab)[..3] == ["61 cm", "303 cm", "150 cm"]

  tab.click("Only against the odds")
  expect cells(tab) == newer and figures(tab)[0] == "20 cm"

  tab.reload()
  tab.click("Logbook")
  tab.click(role(:button, "Time"))
  tab.click(role(:button, "Time"))
  expect cells(tab) == older + newer
}

test "an empty logbook says how to fill it" {
  set_time_limit(120s)
  tab = open_tab("/")
  tab.click("Logbook")
  expect tab.is_visible("No ant has finished a trip yet. Start the winch, and come back.")
  tab.click("Play")
  play_out(tab)
  tab.click("Logbook")
  tab.click("Only against the odds")
  expect tab.is_visible("No ant has beaten the odds yet. Try The old paradox.")
}

test "a trip is logged even if the game is then given up, and the logbook pauses the winch" {
  set_time_limit(120s)
  tab = open_tab("/")
  tab.set_frame_rate(5)
  tab.click("6. One must give")
  tab.click("Pause at knots")
  tab.click("Start the winch")
  wait(11s)
  stopped_at = clock(tab)
  tab.click("Logbook")
  expect cells(tab) == ["1", "Pip", "One must give", "Arrived", "10.0 s", "×1.0"]
  wait(10s)
  tab.click("Play")
  expect clock(tab) == stopped_at and tab.is_visible("Carry on")
}

test "two tabs that finish together both keep their trips and their wins" {
  set_time_limit(120s)
  (one, other) = (open_tab("/"), open_tab("/"))
  one.click("Clamp BD")
  other.click("2. The old paradox")
  for tab in [one, other] {
    tab.set_frame_rate(5)
    tab.click("Pause at knots")
    tab.click("Start the winch")
  }

  wait(27s)
  expect one.count(css(".medal")) == 2
  other.click("Logbook")
  expect other.count(css(".trips .row-link")) == 2
}

test "a saved trip that makes no sense is set aside" {
  tab = open_tab("/")
  play_out(tab)
  text = saved_text(tab, logbook_key)
  expect text.contains(`"stops":[0,1,3]`)
  broken = text.replace(`"stops":[0,1,3]`, each(`"stops":[0]`, `"stops":[0,1,999]`))
  tab.store(:local, logbook_key, broken)
  tab.reload()
  tab.click("Logbook")
  expect tab.count(css(".empty")) == 1
}

// Every ant's trip on every web, with no moves made. That's enough to make the table scroll, and
// puts the longest title and the widest ending near its top, where they're drawn.
fn open_well_used_logbook(newest_title: Text? = none) -> BrowserTab {
  var book = Logbook {}
  for played in reverse levels.all {
    frames = Attempt(played).timeline.frames
    for which in 0..played.design.ants.size { book.add(played.title, Trip(frames, which)) }
  }

  for edit entry in book.entries { entry.number += 9000 }
  if newest_title is some(title) { book.entries[book.entries.size - 1].level_title = title }
  tab = open_tab("/")
  store_logbook(tab, book)
  tab.click("Logbook")
  tab
}

test "no part of the logbook is cut off or out of sight, in any window" {
  set_time_limit(120s)
  tab = open_well_used_logbook(newest_title: each("First crumb", "W".repeat(30)))
  expect faults_in_any_window(tab, width => {
    var faults = cut_off(tab, ["html", ".trips", ".trips td", ".panel", ".figures div"])
    has_headings = width > 768  // In a narrower window, the rows are cards.
    if has_headings { faults.append(cut_off(tab, [".trips th", ".trips th *"])) }

    (table, chart) = (tab.bounding_box(css(".trips")), tab.bounding_box(css(".panel")))
    if not fit_across(tab.bounding_boxes(css(".trips td")), table) {
      faults.push("a cell is outside")
    }

    if not has_headings and tab.bounding_box(css(".trips > label")).x < table.x + 8.0 {
      faults.push("Sort by touches the border")
    }

    if table.overlaps(chart) or chart.width < 280.0 { faults.push("the chart has no room") }
    if width >= 1024 and table.y != chart.y { faults.push("the chart isn't beside the table") }
    faults
  }) == []
}

test "a lost ant has no gap to show, and isn't counted as against the odds" {
  set_time_limit(120s)
  tab = open_well_used_logbook()
  expect cells(tab)[24..30] == ["9011", "Moss", "Parting ways", "Lost", "38.0 s", "–"]
  tab.click("Only against the odds")
  expect tab.texts(css(".row-link")) == ["9014"]
}

test "the same trip, made again after a reload, is logged once" {
  tab = open_tab("/")
  play_out(tab)
  tab.reload()
  play_out(tab)
  book = saved_logbook(tab)
  expect book.entries.map(entry => entry.number) == [2]
}

// With the clamp moved after 2 s, the gap goes from 61 cm to 89.7, which is short of 91.5.
test "a gap that grew by just under half isn't listed as having grown by half" {
  set_time_limit(120s)
  tab = open_tab("/")
  tab.set_frame_rate(50)
  tab.click("Start the winch")
  wait(2010ms)
  tab.click("Pause")
  tab.click("Clamp BD")
  play_out(tab)
  tab.click("Logbook")
  expect cells(tab)[3] == "Arrived" and figures(tab)[..2] == ["61 cm", "90 cm"]
  expect cells(tab)[5] == "×1.47"
}

// Pip has passed B by the third pause, so turning its arrow then changes only Moss's trip.
test "an ant's trip is logged once, though another ant went a different way meanwhile" {
  set_time_limit(120s)
  tab = open_tab("/")
  tab.click("5. Parting ways")
  play_out(tab)

  tab.click("Try again")
  tab.click("Pause at knots")
  for _ in 0..3 {
    tab.click(css(".winch-button"))
    wait(2s)
  }

  expect advice(tab) == "Moss is at B, and will head for C."
  tab.click("Turn B, which points to C")
  play_out(tab)
  book = saved_logbook(tab)
  expect book.entries.count(entry => entry.trip.name == :moss) == 2
  expect book.entries.count(entry => entry.trip.name == :pip) == 1
}

test "at 1024 wide, the chart's lettering is as large as the play screen's at 1280" {
  set_time_limit(120s)
  tab = open_well_used_logbook()
  tab.resize(1024, 768)
  logged = tab.bounding_box(css(".chart .unit"))
  tab.click("Play")
  tab.resize(1280, 800)
  in_play = tab.bounding_box(css(".chart .unit"))
  expect logged.width >= in_play.width and logged.height >= in_play.height
}

test "a full logbook whose titles wrap can be scrolled to its oldest trip" {
  set_time_limit(120s)
  trip = Trip(Attempt(levels.all[0]).timeline.frames, 0)
  var book = Logbook {}
  for id in 0..60 { book.add("Zoë's web ".repeat(1 + id % 3), trip, own_web: id) }
  tab = open_tab("/")
  store_logbook(tab, book)
  tab.resize(1024, 768)
  tab.click("Logbook")
  for _ in 0..3 {
    tab.scroll_by(css(".trips"), 0.0, 5000.0)
    wait(200ms)
  }

  expect tab.bounding_box("Chart of trip 1").overlaps(tab.bounding_box(css(".trips")))
}
