// Ways to read the page back, for the page tests.
import test_tabs { BrowserTab, becomes_true, css }
import ./point { Point }

// Where a piece is on the board. Its transform begins "translate(X Y)".
pub fn position(tab: BrowserTab, target: Str) -> Point {
  transform = tab.attribute(target, "transform") else panic("the piece has no transform")
  (pair, _) = (transform.strip_prefix("translate(") else "").cut(')')
  [x, y] = pair.split(' ').list().filter_map(part => part.to_float()) else panic("not a position")
  Point { x, y }
}

pub fn span_tags(tab: BrowserTab) -> List<Text> { tab.texts(css(".span .tag")) }

pub fn clock(tab: BrowserTab) -> Text { tab.texts(css(".clock")).join("") }

pub fn advice(tab: BrowserTab) -> Text { tab.texts(css(".advice")).join("") }

// The names of the spans that are clamped.
pub fn clamped(tab: BrowserTab, spans: Str) -> List<Text> {
  spans.words()
    .list()
    .filter(span => tab.attribute("Clamp {span}", "aria-pressed") == "true")
    .map(span => Text(span))
}

pub fn outlooks(tab: BrowserTab) -> List<Text> { tab.texts(css(".outlook")) }

// The first gap, the widest gap, and how far the ant walked and was carried.
pub fn figures(tab: BrowserTab) -> List<Text> { tab.texts(css(".figures dd")) }

// Lets the winch run to the end of the game, at a frame rate that keeps the test quick.
pub fn play_out(tab: BrowserTab) {
  tab.set_frame_rate(5)
  if tab.is_checked("Pause at knots") { tab.click("Pause at knots") }
  if tab.attribute("Fast", "aria-pressed") != "true" { tab.click("Fast") }
  tab.click(css(".winch-button"))
  expect becomes_true(30s, () => tab.count(css(".advice.over")) == 1)
}

pub fn knot_at(tab: BrowserTab, letter: Str) -> Point { position(tab, css(".knot", text: letter)) }
