// Ways to open the page, play it and read it back, for the page tests.
import test_tabs { BoundingBox, BrowserTab, becomes_true, css, open_tab, wait }
import ./design { Design }
import ./levels
import ./own_web { OwnWeb }
import ./point { Point }
import ./samples { corner }
import ./storage_helpers { store_webs }

// One of the eight, counting from 0, at a frame rate that keeps the test quick.
pub fn open_web(number: Int) -> BrowserTab {
  open_web_named("{number + 1}. {levels.all[number].title}")
}

// The same, by its button's label.
pub fn open_web_named(label: Str) -> BrowserTab {
  tab = open_tab("/")
  tab.set_frame_rate(4)
  tab.click(label)
  tab
}

pub fn web_title(tab: BrowserTab) -> Text { tab.texts(css(".briefing h2")).join("") }

// Where a piece is on the board. Its transform begins "translate(X Y)".
pub fn position(tab: BrowserTab, target: Str) -> Point {
  transform = tab.attribute(target, "transform") else panic("the piece has no transform")
  (pair, _) = (transform.strip_prefix("translate(") else "").cut(')')
  [x, y] = pair.split(' ').list().filter_map(part => part.to_float()) else panic("not a position")
  Point { x, y }
}

pub fn span_tags(tab: BrowserTab) -> List<Text> { tab.texts(css(".span .tag")) }

pub fn clock(tab: BrowserTab) -> Text { tab.texts(css(".clock")).join("") }

pub fn advice(tab: BrowserTab) -> Text { tab.texts(css(".advice")).join("") }

// The names of the spans that are clamped.
pub fn clamped(tab: BrowserTab, spans: Str) -> List<Text> {
  spans.words()
    .list()
    .filter(span => tab.attribute("Clamp {span}", "aria-pressed") == "true")
    .map(span => Text(span))
}

pub fn outlooks(tab: BrowserTab) -> List<Text> { tab.texts(css(".outlook")) }

// The first gap, the widest gap, and how far the ant walked and was carried.
pub fn figures(tab: BrowserTab) -> List<Text> { tab.texts(css(".figures dd")) }

// Lets the winch run to the end of the game, at a frame rate that keeps the test quick.
pub fn play_out(tab: BrowserTab) {
  tab.set_frame_rate(5)
  if tab.is_checked("Pause at knots") { tab.click("Pause at knots") }
  if tab.attribute("Fast", "aria-pressed") != "true" { tab.click("Fast") }
  tab.click(css(".winch-button"))
  expect becomes_true(30s, () => tab.count(css(".advice.over")) == 1)
}

pub fn knot_at(tab: BrowserTab, letter: Str) -> Point { position(tab, css(".knot", text: letter)) }

// Which of these spans has the ringed clamp on its middle.
pub fn ringed(tab: BrowserTab, spans: Str) -> Text {
  ring = position(tab, css(".clamp:has(.next)"))
  clamped(tab, spans).first_where(span => {
    (knot_at(tab, span[..1]).toward(knot_at(tab, span[1..]), 0.5) - ring).length() < 0.1
  }) else panic("the ring isn't on a clamped span")
}

// Runs the winch until it pauses at a knot, or the game ends.
pub fn run_to_a_stop(tab: BrowserTab) {
  tab.click(css(".winch-button"))
  expect becomes_true(60s, () => tab.texts(css(".winch-button")) != ["Pause"])
}

// Runs the winch for just this many ticks. At 50 frames a second, each frame plays one, and the
// first only starts the clock.
pub fn run_for(tab: BrowserTab, ticks: Int) {
  tab.set_frame_rate(50)
  if tab.is_checked("Pause at knots") { tab.click("Pause at knots") }
  if tab.attribute("Fast", "aria-pressed") == "true" { tab.click("Fast") }
  tab.click(css(".winch-button"))
  wait(20ms * ticks + 10ms)
  tab.click("Pause")
}

// This is none if the line is absent.
pub fn forecast_line(tab: BrowserTab) -> Text? {
  lines = tab.texts(css(".prospect"))
  expect lines.size <= 1
  lines.first()
}

// The par and the best time of each web that's on the screen.
pub fn times_shown(tab: BrowserTab) -> List<Text> { tab.texts(css(".times")) }

pub fn star_count(tab: BrowserTab) -> Int { tab.count(css(".times .star")) }

// Opens My webs, with these in it. None has been won.
pub fn open_my_webs(webs: [(Str, Design)]) -> BrowserTab {
  open_shelf(webs.map(((title, laid_out)) => OwnWeb(title, laid_out)))
}

pub fn open_shelf(webs: [OwnWeb]) -> BrowserTab {
  tab = open_tab("/")
  store_webs(tab, webs)
  tab.click("My webs")
  tab
}

// Presses Copy link, and gives that link from its path on.
pub fn link_from(tab: BrowserTab) -> Text {
  tab.click("Copy link")
  whole = tab.copied() else panic("nothing was copied")
  (site, code) = whole.cut('#')
  expect site.starts_with("http") and site.ends_with("/")
  "/#{code else ""}"
}

pub fn play_corner() -> BrowserTab {
  tab = open_my_webs([("Corner", corner)])
  tab.click("Play Corner")
  tab
}

// Corner's win in 39.5 s.
pub fn win_corner_slowly(tab: BrowserTab) {
  tab.click("Clamp BC")
  play_out(tab)
}

// Corner's win in 37.04 s.
pub fn win_corner_against_the_odds(tab: BrowserTab) {
  tab.press_in("Clamp AB", "enter")
  run_for(tab, 400)
  expect clock(tab) == "8.0 s"
  tab.press_in("Clamp BC", "enter")
  play_out(tab)
}

// Common windows, and the widths on either side of each point at which the layout changes.
const windows: List<(Int, Int)> = [
  (320, 640), (360, 800), (599, 900), (600, 900), (752, 1024), (753, 1024), (767, 1024),
  (768, 1024), (769, 1024), (844, 390), (992, 768), (993, 768), (1023, 768), (1024, 768),
  (1280, 600), (1280, 800), (1440, 900), (1920, 1080),
]

// All that `look` finds wrong, given each window's width in turn.
pub fn faults_in_any_window(tab: BrowserTab, look: fn(Int) -> List<Text>) -> List<Text> {
  var faults = List<Text>()
  for (width, height) in windows {
    tab.resize(width, height)
    for fault in look(width) { faults.push("{width} by {height}: {fault}") }
  }

  faults
}

// The targets that hold something wider than themselves, so that it's cut off or has to be scrolled
// to.
pub fn cut_off(tab: BrowserTab, targets: [Str]) -> List<Text> {
  var found = List<Text>()
  for target in targets {
    if tab.overflows_horizontally(css(target)) { found.push("{target} is cut off") }
  }

  found
}

// Whether each of the parts lies between the left and right edges of the whole.
pub fn fit_across(parts: [BoundingBox], whole: BoundingBox) -> Bool {
  parts.all(part => part.x >= whole.x and part.x + part.width <= whole.x + whole.width)
}
