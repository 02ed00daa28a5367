import random
import test_tabs { BoundingBox, BrowserTab, becomes_true, css, open_tab, wait }
import ./helpers { clock, play_out }
import ./level { Level }
import ./levels
import ./point { Point }

// All that's within `radius` of a point, a line or a convex polygon, in the board's own units.
data Outline { name: Text, corners: List<Point>, radius: F64 = 0.0 }

fn Outline.edges(self) -> List<(Point, Point)> {
  List.filled_by(@corners.size, i => (@corners[i], @corners[(i + 1) % @corners.size]))
}

fn distance_to_edge(spot: Point, from: Point, to: Point) -> F64 {
  if (spot - from).dot(to - from) <= 0.0 { return (spot - from).length() }
  if (spot - to).dot(from - to) <= 0.0 { return (spot - to).length() }
  (spot - from).dot(Point.at_angle((to - from).angle() + 90.0)).abs()
}

// Whether a line along one of this outline's edges has all of the other beyond it.
fn Outline.is_fenced_from(self, other: Outline) -> Bool {
  @edges().any(((from, to)) => {
    outward = Point { x: to.y - from.y, y: from.x - to.x }
    other.corners.all(corner => (corner - from).dot(outward) > 0.0)
  })
}

fn Outline.nearest_corner(self, other: Outline) -> F64 {
  @edges()
      .flat_map(((from, to)) => other.corners.map(corner => distance_to_edge(corner, from, to)))
      .min()
    else panic("an outline has no corners")
}

// This is 0 or less for outlines that touch. Polygons have to go round clockwise.
fn gap(one: Outline, other: Outline) -> F64 {
  if not one.is_fenced_from(other) and not other.is_fenced_from(one) { return 0.0 }
  min(one.nearest_corner(other), other.nearest_corner(one)) - one.radius - other.radius
}

fn turned(name: Str, center: Point, angle: F64, corners: [(F64, F64)]) -> Outline {
  (along, across) = (Point.at_angle(angle), Point.at_angle(angle + 90.0))
  Outline { name, corners: corners.map(((x, y)) => center + along * x + across * y) }
}

fn rectangle(name: Str, center: Point, angle: F64, width: F64, height: F64) -> Outline {
  (x, y) = (width / 2.0, height / 2.0)
  turned(name, center, angle, [(-x, -y), (x, -y), (x, y), (-x, y)])
}

test "the measure of gaps sees a crossing, a corner and a clear miss" {
  label = rectangle("a label", Point {}, 0.0, 60.0, 20.0)
  rope = Outline { name: "a rope", corners: [Point { y: -50.0 }, Point { y: 50.0 }] }
  expect gap(label, rope) == 0.0
  expect gap(label, Outline { name: "a knot", corners: [Point { x: 33.0, y: 14.0 }], radius: 4.0 })
    .is_near(1.0, 0.001)
  expect gap(label, rectangle("another", Point { x: 47.0 }, 90.0, 60.0, 20.0)).is_near(7.0, 0.001)
}

// Each label's outline and each rope's are in the order of the spans.
data Drawing { size: Point, labels: List<Outline>, ropes: List<Outline>, pieces: List<Outline> }

fn numbers_in(tab: BrowserTab, target: Str, attribute: Str) -> List<F64> {
  var text = tab.attribute(css(target), attribute) else panic("the attribute is missing")
  for mark in ["(", ")", "M", "L"] { text = text.replace(mark, " ") }
  text.words().list().filter_map(word => word.to_float())
}

fn center(box: BoundingBox) -> Point {
  Point { x: box.x + box.width / 2.0, y: box.y + box.height / 2.0 }
}

// Where Chromium has put each match, in the board's own units.
fn boxes(tab: BrowserTab, target: Str, board_width: F64) -> List<BoundingBox> {
  if tab.count(css(target)) == 0 { return [] }
  board = tab.bounding_box(css(".board"))
  scale = board_width / board.width
  tab.bounding_boxes(css(target)).map(box => BoundingBox {
    x: (box.x - board.x) * scale,
    y: (box.y - board.y) * scale,
    width: box.width * scale,
    height: box.height * scale,
  })
}

// The browser gives the upright box around a slanted line of text. That has the line's center, and
// the sum of its width and its height.
fn slanted(name: Str, box: BoundingBox, angle: F64, height: F64) -> Outline {
  along = Point.at_angle(angle)
  width = (box.width + box.height) / (along.x.abs() + along.y.abs()) - height
  rectangle(name, center(box), angle, width, height)
}

fn read_board(tab: BrowserTab, chosen: Level) -> Drawing {
  [_, _, width, height] = numbers_in(tab, ".board", "viewBox") else panic("not a view box")
  var seen = Drawing { size: Point { x: width, y: height }, labels: [], ropes: [], pieces: [] }
  line_height = if width < height { 19.0 } else { 17.0 }

  for span, box in boxes(tab, ".span .tag", width) {
    name = chosen.spans[span].0
    group = "[aria-label='Clamp {name}']"
    angle = numbers_in(tab, "{group} .tag", "transform")[2]
    seen.labels.push(slanted("{name}'s label", box, angle, line_height))

    [x1, y1, x2, y2] = numbers_in(tab, "{group} .edge", "d") else panic("not a line")
    corners = [Point { x: x1, y: y1 }, Point { x: x2, y: y2 }]
    radius = numbers_in(tab, "{group} .edge", "stroke-width")[0] / 2.0
    seen.ropes.push(Outline { name: "the rope {name}", corners, radius })
  }

  // Any clamp can be ringed by a press, and its ring goes round its corners.
  for target in [".disc", ".clamp .halo", ".plate", ".stand-in circle"] {
    for box in boxes(tab, target, width) {
      radius = if target == ".clamp .halo" { 24.0 } else { box.width / 2.0 + 2.0 }
      seen.pieces.push(Outline { name: target, corners: [center(box)], radius })
    }
  }

  for knot, box in boxes(tab, ".disc", width) {
    arrow = "[aria-label^='Turn {level.letter(knot)}'] .arrow"
    if tab.count(css(arrow)) == 0 { continue }
    head = [(28.0, -14.0), (47.0, 0.0), (28.0, 14.0), (10.0, 7.0), (10.0, -7.0)]
    angle = numbers_in(tab, arrow, "transform")[0]
    seen.pieces.push(Outline { ..turned("an arrow", center(box), angle, head), radius: 1.0 })
  }

  for box in boxes(tab, ".clock, .winch-base, .winch-rate", width) {
    seen.pieces.push(rectangle("the clock or the winch", center(box), 0.0, box.width, box.height))
  }

  seen
}

fn Drawing.faults(self) -> List<Text> {
  var found = List<Text>()
  for span, label in @labels {
    for other in @labels[..span] + @ropes[..span] + @ropes[span + 1..] + @pieces {
      if gap(label, other) <= 0.0 { found.push("{label.name} touches {other.name}") }
    }

    if not label.corners.all(it => 0.0 < it.x < @size.x and 0.0 < it.y < @size.y) {
      found.push("{label.name} is off the board")
    }

    if gap(label, @ropes[span]) > 30.0 { found.push("{label.name} is far from its span") }
  }

  found
}

test "The orb web's labels can be read whole, before the start and at the end" with test_tabs {
  set_time_limit(120s)
  tab = open_tab("/")
  tab.resize(each(390, 1280), 800)
  tab.click("8. The orb web")
  at_first = read_board(tab, levels.all[7]).faults()
  play_out(tab)
  expect read_board(tab, levels.all[7]).faults() + at_first == []

  expect tab.has_text("Clamp EG", "129 cm") and tab.has_text("Clamp AG", "135 cm")
}

fn open_web(number: Int, width: Int) -> BrowserTab {
  tab = open_tab("/")
  tab.resize(width, 800)
  tab.set_frame_rate(4)
  tab.click("{number + 1}. {levels.all[number].title}")
  tab.click("Pause at knots")
  tab.click("Fast")
  tab
}

fn is_over(tab: BrowserTab) -> Bool { tab.count(css(".advice.over")) == 1 }

test "no label touches anything, on any web, left alone or by Show me" with test_tabs {
  set_time_limit(120s)
  number = each(0..levels.all.size)
  tab = open_web(number, each(390, 1280))
  tab.click(each("Start the winch", "Show me"))
  expect becomes_true(30s, () => is_over(tab))

  // Back a knot visits each moment at which an ant stood at one, down to the start.
  loop {
    expect (clock(tab), read_board(tab, levels.all[number]).faults()) == (clock(tab), [])
    if tab.is_disabled("Back a knot") { break }
    tab.press("b")
  }
}

test "no label touches anything, whatever the player presses" with test_tabs {
  set_time_limit(120s)
  number = each(0..levels.all.size)
  width = each(390, 1280)
  chosen = levels.all[number]
  tab = open_web(number, width)

  var rng = random.new(number + width)
  while not is_over(tab) {
    for _ in 0..3 {
      tab.press_in("Clamp {chosen.spans[rng.below(chosen.spans.size)].0}", "enter")
      knot = css("[aria-label^='Turn {level.letter(rng.below(chosen.knots.size))}']")
      if tab.count(knot) == 1 { tab.press_in(knot, "enter") }
    }

    expect (clock(tab), read_board(tab, chosen).faults()) == (clock(tab), [])
    tab.press("p")
    wait(3s)
    if not is_over(tab) { tab.press("p") }
  }
}
