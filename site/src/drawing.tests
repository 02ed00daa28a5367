// Reads back what Chromium has drawn on a board, as outlines whose gaps can be measured.
import test_tabs { BoundingBox, BrowserTab, css }
import ./design
import ./level { Level }
import ./outlines { Outline, gap, rectangle, turned }
import ./point { Point }

// Each label's outline and each rope's are in the order of the spans.
pub data Drawing { size: Point, labels: List<Outline>, ropes: List<Outline>, pieces: List<Outline> }

pub fn numbers_in(tab: BrowserTab, target: Str, attribute: Str) -> List<F64> {
  var text = tab.attribute(css(target), attribute) else panic("the attribute is missing")
  for mark in ["(", ")", "M", "L"] { text = text.replace(mark, " ") }
  text.words().list().filter_map(word => word.to_float())
}

pub fn center(box: BoundingBox) -> Point {
  Point { x: box.x + box.width / 2.0, y: box.y + box.height / 2.0 }
}

// Where Chromium has put each match, in the board's own units.
pub fn boxes(tab: BrowserTab, target: Str, board_width: F64) -> List<BoundingBox> {
  if tab.count(css(target)) == 0 { return [] }
  board = tab.bounding_box(css(".board, .draft-board"))
  scale = board_width / board.width
  tab.bounding_boxes(css(target)).map(box => BoundingBox {
    x: (box.x - board.x) * scale,
    y: (box.y - board.y) * scale,
    width: box.width * scale,
    height: box.height * scale,
  })
}

// The browser gives the upright box around a slanted line of text. That has the line's center, and
// the sum of its width and its height.
fn slanted(name: Str, box: BoundingBox, angle: F64, height: F64) -> Outline {
  along = Point.at_angle(angle)
  width = (box.width + box.height) / (along.x.abs() + along.y.abs()) - height
  rectangle(name, center(box), angle, width, height)
}

// Any clamp can be ringed by a press, so each is taken to have a ring unless `rings` says
// otherwise.
pub fn read_board(tab: BrowserTab, chosen: Level, rings: Str = ".clamp .halo") -> Drawing {
  [_, _, width, height] = numbers_in(tab, ".board", "viewBox") else panic("not a view box")
  var seen = Drawing { size: Point { x: width, y: height }, labels: [], ropes: [], pieces: [] }
  line_height = if width < height { 19.0 } else { 17.0 }

  for span, box in boxes(tab, ".span .tag", width) {
    name = chosen.design.spans[span].name()
    group = "[aria-label='Clamp {name}']"
    angle = numbers_in(tab, "{group} .tag", "transform")[2]
    seen.labels.push(slanted("{name}'s label", box, angle, line_height))

    [x1, y1, x2, y2] = numbers_in(tab, "{group} .edge", "d") else panic("not a line")
    corners = [Point { x: x1, y: y1 }, Point { x: x2, y: y2 }]
    radius = numbers_in(tab, "{group} .edge", "stroke-width")[0] / 2.0
    seen.ropes.push(Outline { name: "the rope {name}", corners, radius })
  }

  // A clamp's corners are 18.2 from its bolt.
  for target in [".disc", rings, ".bolt", ".plate", ".stand-in circle"] {
    for box in boxes(tab, target, width) {
      radius = if target == rings {
        24.0
      } else if target == ".bolt" {
        18.2
      } else {
        box.width / 2.0 + 2.0
      }

      seen.pieces.push(Outline { name: target, corners: [center(box)], radius })
    }
  }

  for knot, box in boxes(tab, ".disc", width) {
    arrow = "[aria-label^='Turn {design.letter(knot)}'] .arrow"
    if tab.count(css(arrow)) == 0 { continue }
    neck = numbers_in(tab, arrow, "d")[0]
    head = [(neck, -14.0), (neck + 19.0, 0.0), (neck, 14.0), (10.0, 7.0), (10.0, -7.0)]
    angle = numbers_in(tab, arrow, "transform")[0]
    seen.pieces.push(Outline { ..turned("an arrow", center(box), angle, head), radius: 1.0 })
  }

  for box in boxes(tab, ".clock, .winch-base, .winch-rate", width) {
    seen.pieces.push(rectangle("the clock or the winch", center(box), 0.0, box.width, box.height))
  }

  seen
}

pub fn Drawing.faults(self) -> List<Text> {
  var found = List<Text>()
  for span, label in @labels {
    for other in @labels[..span] + @ropes[..span] + @ropes[span + 1..] + @pieces {
      if gap(label, other) <= 0.0 { found.push("{label.name} touches {other.name}") }
    }

    if not label.corners.all(it => 0.0 < it.x < @size.x and 0.0 < it.y < @size.y) {
      found.push("{label.name} is off the board")
    }

    if gap(label, @ropes[span]) > 30.0 { found.push("{label.name} is far from its span") }
  }

  found
}

pub fn ants_drawn(tab: BrowserTab) -> List<Outline> {
  var found = List<Outline>()
  for name in ["pip", "moss", "rue", "tam"] {
    if tab.count(css(".ant.{name}")) == 0 { continue }
    [x, y, angle] = numbers_in(tab, ".ant.{name}", "transform") else panic("not a transform")

    // This goes round the tips of its legs and feelers.
    tips = [(-26.0, -5.0), (-16.0, -16.0), (0.0, -18.0), (17.0, -14.0), (28.0, -9.0)]
    outline = tips + tips.reversed().map(((along, across)) => (along, -across))
    found.push(turned(name, Point { x, y }, angle, outline))
  }

  found
}
