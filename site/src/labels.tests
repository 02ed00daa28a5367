import random
import test_tabs { BoundingBox, BrowserTab, becomes_true, css, open_tab, wait }
import ./attempt { Attempt }
import ./design
import ./helpers { clock, cut_off, open_my_webs, open_web, play_out, span_tags }
import ./layout { Shape }
import ./level { Level }
import ./levels
import ./outlines { Outline, circle, gap, rectangle, turned }
import ./own_web { OwnWeb }
import ./samples { largest, random_web }

// Each label's outline and each rope's are in the order of the spans.
data Drawing { size: Point, labels: List<Outline>, ropes: List<Outline>, pieces: List<Outline> }

fn numbers_in(tab: BrowserTab, target: Str, attribute: Str) -> List<F64> {
  var text = tab.attribute(css(target), attribute) else panic("the attribute is missing")
  for mark in ["(", ")", "M", "L"] { text = text.replace(mark, " ") }
  text.words().list().filter_map(word => word.to_float())
}

fn center(box: BoundingBox) -> Point {
  Point { x: box.x + box.width / 2.0, y: box.y + box.height / 2.0 }
}

// Where Chromium has put each match, in the board's own units.
fn boxes(tab: BrowserTab, target: Str, board_width: F64) -> List<BoundingBox> {
  if tab.count(css(target)) == 0 { return [] }
  board = tab.bounding_box(css(".board, .draft-board"))
  scale = board_width / board.width
  tab.bounding_boxes(css(target)).map(box => BoundingBox {
    x: (box.x - board.x) * scale,
    y: (box.y - board.y) * scale,
    width: box.width * scale,
    height: box.height * scale,
  })
}

// The browser gives the upright box around a slanted line of text. That has the line's center, and
// the sum of its width and its height.
fn slanted(name: Str, box: BoundingBox, angle: F64, height: F64) -> Outline {
  along = Point.at_angle(angle)
  width = (box.width + box.height) / (along.x.abs() + along.y.abs()) - height
  rectangle(name, center(box), angle, width, height)
}

// Any clamp can be ringed by a press, so each is taken to have a ring unless `rings` says
// otherwise.
fn read_board(tab: BrowserTab, chosen: Level, rings: Str = ".clamp .halo") -> Drawing {
  [_, _, width, height] = numbers_in(tab, ".board", "viewBox") else panic("not a view box")
  var seen = Drawing { size: Point { x: width, y: height }, labels: [], ropes: [], pieces: [] }
  line_height = if width < height { 19.0 } else { 17.0 }

  for span, box in boxes(tab, ".span .tag", width) {
    name = chosen.design.spans[span].name()
    group = "[aria-label='Clamp {name}']"
    angle = numbers_in(tab, "{group} .tag", "transform")[2]
    seen.labels.push(slanted("{name}'s label", box, angle, line_height))

    [x1, y1, x2, y2] = numbers_in(tab, "{group} .edge", "d") else panic("not a line")
    corners = [Point { x: x1, y: y1 }, Point { x: x2, y: y2 }]
    radius = numbers_in(tab, "{group} .edge", "stroke-width")[0] / 2.0
    seen.ropes.push(Outline { name: "the rope {name}", corners, radius })
  }

  // A clamp's corners are 18.2 from its bolt.
  for target in [".disc", rings, ".bolt", ".plate", ".stand-in circle"] {
    for box in boxes(tab, target, width) {
      radius = if target == rings {
        24.0
      } else if target == ".bolt" {
        18.2
      } else {
        box.width / 2.0 + 2.0
      }

      seen.pieces.push(Outline { name: target, corners: [center(box)], radius })
    }
  }

  for knot, box in boxes(tab, ".disc", width) {
    arrow = "[aria-label^='Turn {design.letter(knot)}'] .arrow"
    if tab.count(css(arrow)) == 0 { continue }
    neck = numbers_in(tab, arrow, "d")[0]
    head = [(neck, -14.0), (neck + 19.0, 0.0), (neck, 14.0), (10.0, 7.0), (10.0, -7.0)]
    angle = numbers_in(tab, arrow, "transform")[0]
    seen.pieces.push(Outline { ..turned("an arrow", center(box), angle, head), radius: 1.0 })
  }

  for box in boxes(tab, ".clock, .winch-base, .winch-rate", width) {
    seen.pieces.push(rectangle("the clock or the winch", center(box), 0.0, box.width, box.height))
  }

  seen
}

fn Drawing.faults(self) -> List<Text> {
  var found = List<Text>()
  for span, label in @labels {
    for other in @labels[..span] + @ropes[..span] + @ropes[span + 1..] + @pieces {
      if gap(label, other) <= 0.0 { found.push("{label.name} touches {other.name}") }
    }

    if not label.corners.all(it => 0.0 < it.x < @size.x and 0.0 < it.y < @size.y) {
      found.push("{label.name} is off the board")
    }

    if gap(label, @ropes[span]) > 30.0 { found.push("{label.name} is far from its span") }
  }

  found
}

test "The orb web's labels can be read whole, before the start and at the end" with test_tabs {
  set_time_limit(120s)
  tab = open_tab("/")
  tab.resize(each(390, 1280), 800)
  tab.click("8. The orb web")
  at_first = read_board(tab, levels.all[7]).faults()
  play_out(tab)
  expect read_board(tab, levels.all[7]).faults() + at_first == []

  expect tab.texts(css("[aria-label='Clamp EG'] .tag")) == ["129 cm"]
  expect tab.texts(css("[aria-label='Clamp AG'] .tag")) == ["135 cm"]
  expect tab.texts(css(".growth-list li")) == [
    "AB clamped", "BC +6.4 cm/s", "CD clamped", "DE +6.4 cm/s", "EF clamped", "FA +6.4 cm/s",
    "AG +3.2 cm/s", "BG +6.4 cm/s", "CG +12.8 cm/s", "DG +6.4 cm/s", "EG +3.2 cm/s",
    "FG +12.8 cm/s",
  ]
}

fn open_for_a_fast_run(number: Int, width: Int) -> BrowserTab {
  tab = open_web(number)
  tab.resize(width, 800)
  tab.click("Pause at knots")
  tab.click("Fast")
  tab
}

// Either every free span's label has its growth, or there's a list with every span's.
fn shows_all_growth(tab: BrowserTab) -> Bool {
  tags = span_tags(tab)
  (labeled, listed) =
    (tags.count(tag => tag.ends_with("/s")), tab.texts(css(".growth-list li")).size)
  (labeled, listed) == (tags.size - tab.count(css(".clamp")), 0)
    or (labeled, listed) == (0, tags.size)
}

fn is_over(tab: BrowserTab) -> Bool { tab.count(css(".advice.over")) == 1 }

test "no label touches anything, on any web, left alone or by Show me" with test_tabs {
  set_time_limit(120s)
  number = each(0..levels.all.size)
  tab = open_for_a_fast_run(number, each(390, 1280))
  tab.click(each("Start the winch", "Show me"))
  expect becomes_true(30s, () => is_over(tab))

  // Back a knot visits each moment at which an ant stood at one, down to the start.
  loop {
    expect (clock(tab), read_board(tab, levels.all[number]).faults()) == (clock(tab), [])
    expect shows_all_growth(tab)
    if tab.is_disabled("Back a knot") { break }
    tab.press("b")
  }
}

test "no label touches anything, whatever the player presses" with test_tabs {
  set_time_limit(120s)
  number = each(0..levels.all.size)
  width = each(390, 1280)
  chosen = levels.all[number]
  tab = open_for_a_fast_run(number, width)

  var rng = random.new(number + width)
  while not is_over(tab) {
    for _ in 0..3 {
      tab.press_in(
        "Clamp {chosen.design.spans[rng.below(chosen.design.spans.size)].name()}",
        "enter",
      )
      knot = css("[aria-label^='Turn {design.letter(rng.below(chosen.design.knots.size))}']")
      if tab.count(knot) == 1 { tab.press_in(knot, "enter") }
    }

    expect (clock(tab), read_board(tab, chosen).faults()) == (clock(tab), [])
    expect shows_all_growth(tab)
    tab.press("p")
    wait(3s)
    if not is_over(tab) { tab.press("p") }
  }
}

// This is the tightest board that a search has found. It has no room to keep for what isn't drawn.
test "the labels fit a phone's orb web with BC, BG and EF clamped throughout" with test_tabs {
  set_time_limit(120s)
  tab = open_for_a_fast_run(7, 390)
  tab.press_in("Clamp BC", "enter")
  tab.press_in("Clamp BG", "enter")
  tab.click("Start the winch")
  expect becomes_true(30s, () => (clock(tab).strip_suffix(" s")?.to_float() else 0.0) >= 26.0)
  tab.press("p")
  for (knot, target) in [("A", "B"), ("E", "G"), ("G", "F")] {
    while tab.count(css("[aria-label='Turn {knot}, which points to {target}']")) == 0 {
      tab.press_in(css("[aria-label^='Turn {knot}']"), "enter")
    }
  }

  expect read_board(tab, levels.all[7], rings: ".halo.next").faults() == []
}

// The old paradox's one span lies square to the screen, so its label's box is a line high.
test "the lettering is 14 units high, and 16 on a phone" with test_tabs {
  (width, board_width, lettering) = each((1280, 900.0, 14.0), (390, 500.0, 16.0))
  label = boxes(open_for_a_fast_run(1, width), ".span .tag", board_width)[0]

  // "20 cm +15.0/s" is 6.48 ems wide in bold Arial.
  expect (max(label.width, label.height) / 6.48).is_near(lettering, 0.2)
}

fn do_all_fit(chosen: Level, now: Game) -> Bool {
  Shape.all.all(shape => {
    picture = Layout(chosen.design.homes(), now.web.spans, shape: shape)
    Labels(picture, now, Perches(picture, chosen.design.ants)).do_all_fit()
  })
}

test "every label finds room at every tick, left alone or by Show me" {
  set_time_limit(120s)
  var played = Attempt(levels.all[each(0..levels.all.size)], is_shown: each(false, true))
  loop {
    expect do_all_fit(played.level, played.timeline.now)
    if played.timeline.now.is_over() { break }
    played.step()
  }
}

// Long waits between a few moves pull a web furthest out of shape.
test "every label finds room, whatever moves are made" (seed: u32) {
  set_time_limit(120s)
  var rng = random.new(seed)
  for chosen in levels.all {
    var now = chosen.start()
    spans = copy now.web.spans
    while not now.is_over() {
      for clamp in 0..now.web.clamps.size { _ = now.make(:clamp(clamp, rng.below(spans.size))) }
      for _ in spans {
        _ = now.make(:arrow(rng.below(chosen.design.knots.size), rng.below(spans.size)))
        expect do_all_fit(chosen, now)
      }

      for _ in 0..rng.below(1500) {
        if not now.is_over() { now.step() }
      }
    }

    expect do_all_fit(chosen, now)
  }
}

test "patches touch just when their outlines do" (numbers: [i8; 8], radius: u8) {
  // The nudges keep the ends off the other line, and the gap off 0.
  [a, b, c, d] = List.filled_by(4, i => Point {
    x: F64(numbers[2 * i]) + 0.013 * F64(i * i),
    y: F64(numbers[2 * i + 1]) + 0.007 * F64(i),
  }) else panic("not four points")

  reach = F64(radius % 32) + 0.37
  apart =
    gap(Outline { name: "", corners: [a, b], radius: reach }, Outline { name: "", corners: [c, d] })
  expect Patch { from: a, to: b, radius: reach }.touches(Patch { from: c, to: d }) == (apart <= 0.0)
}

test "on a web of any shape, each label that's drawn is clear of the rest" (seed: u32) {
  var rng = random.new(seed)
  made = random_web(edit rng)
  var now = made.start()
  for _ in 0..rng.below(3000) {
    if not now.is_over() { now.step() }
  }

  picture = Layout(made.homes(), now.web.spans, shape: Shape.all[rng.below(2)])
  seats = Perches(picture, made.ants)
  found = Labels(picture, now, seats)
  expect found.is_crowded or found.do_all_fit()

  ropes = footprints.ropes(picture)
  var taken = pieces_of(picture, now, seats, keeps_room: false)
  for span, spot in found.places {
    place = spot else continue
    ems = width_in_ems(words.length(picture.spans[span].length))
    room = place.patch(ems, picture.shape.lettering)
    expect not (taken + ropes[..span] + ropes[span + 1..]).any(it => it.touches(room))
    taken.push(room)
  }
}

fn ants_drawn(tab: BrowserTab) -> List<Outline> {
  var found = List<Outline>()
  for name in ["pip", "moss", "rue", "tam"] {
    if tab.count(css(".ant.{name}")) == 0 { continue }
    [x, y, angle] = numbers_in(tab, ".ant.{name}", "transform") else panic("not a transform")

    // This goes round the tips of its legs and feelers.
    tips = [(-26.0, -5.0), (-16.0, -16.0), (0.0, -18.0), (17.0, -14.0), (28.0, -9.0)]
    outline = tips + tips.reversed().map(((along, across)) => (along, -across))
    found.push(turned(name, Point { x, y }, angle, outline))
  }

  found
}

// Each waiting ant and each crumb, and then each knot's letter.
fn guests_and_letters(tab: BrowserTab, width: F64) -> (List<Outline>, List<Outline>) {
  var guests = boxes(tab, ".plate", width).map(box => circle("a crumb", center(box), 21.0))
  guests.append(ants_drawn(tab))
  letters = boxes(tab, ".disc", width).map(box => circle("a letter", center(box), 19.0))
  (guests, letters)
}

test "on the largest web, every waiting ant, crumb, letter and length can be seen" with test_tabs {
  set_time_limit(120s)
  tab = open_my_webs([("Largest", largest)])
  tab.resize(each(390, 1280), 800)
  tab.click("Play Largest")
  seen = read_board(tab, OwnWeb("Largest", largest).level())
  expect seen.labels.size == 12 and seen.faults() == []

  (guests, letters) = guests_and_letters(tab, seen.size.x)
  expect guests.size == 8 and letters.size == 8
  for i, guest in guests {
    expect guest.corners.all(it => 0.0 < it.x < seen.size.x and 0.0 < it.y < seen.size.y)
    for other in guests[..i] + letters + seen.labels {
      expect (guest.name, other.name, gap(guest, other) > 0.0) == (guest.name, other.name, true)
    }
  }
}

// The first generated web that has no room for one of its lengths on a phone, and that span.
fn web_without_room() -> (Design, Int) {
  for seed in 0..1000 {
    var rng = random.new(seed)
    made = random_web(edit rng)
    now = made.start()
    picture = Layout(made.homes(), now.web.spans, shape: :upright)
    places = Labels(picture, now, Perches(picture, made.ants)).places
    if places.count(it => it is none) == 1 and places.find(none) is some(span) {
      return (made, span)
    }
  }

  panic("every web had room")
}

test "a length with no room on the board joins the list under the buttons" with test_tabs {
  set_time_limit(120s)
  (tight, span) = web_without_room()
  tab = open_my_webs([("Tight", tight)])
  tab.resize(390, 800)
  tab.click("Play Tight")
  (name, cm) = (tight.spans[span].name(), tight.cm(tight.spans[span]))
  expect tab.count(css("[aria-label='Clamp {name}'] .tag")) == 0
  expect span_tags(tab).size == tight.spans.size - 1

  listed = tab.texts(css(".growth-list li"))
  expect listed.size == tight.spans.size and listed[span].starts_with("{name} {cm} cm ")
  expect tab.count(css(".with-length")) == 1 and cut_off(tab, [".growth-list li"]) == []
}

// What touches a figure on the workshop's rulers. The circles are the crumbs, nests, knots and peg.
fn figure_faults(tab: BrowserTab) -> List<Text> {
  [_, _, width, _] = numbers_in(tab, ".draft-board", "viewBox") else panic("not a view box")
  var others = ants_drawn(tab)
  for box in boxes(tab, ".draft-board circle", width) {
    others.push(circle("a circle", center(box), box.width / 2.0 + 2.0))
  }

  for box in boxes(tab, ".tag", width) {
    others.push(rectangle("a label", center(box), 0.0, box.width, box.height))
  }

  texts = tab.texts(css(".figure"))
  expect texts.size >= 14
  var found = List<Text>()
  for i, box in boxes(tab, ".figure", width) {
    figure = rectangle(texts[i], center(box), 0.0, box.width, box.height)
    if box.x < 0.0 or box.y < 0.0 { found.push("{figure.name} is off the board") }
    for other in others {
      if gap(figure, other) <= 0.0 { found.push("{other.name} touches {figure.name}") }
    }

    others.push(figure)
  }

  found
}

test "every figure on the rulers can be read, in a copy of the eight or the largest"
    with test_tabs {
  set_time_limit(120s)
  tab = open_my_webs([("Largest", largest)])
  tab.click("Workshop")
  tab.click("Copy {levels.all.get(each(0..=8))?.title else "Largest"}")
  for (width, height) in [(390, 800), (1024, 768), (1280, 800)] {
    tab.resize(width, height)
    expect (width, figure_faults(tab)) == (width, [])
  }
}
