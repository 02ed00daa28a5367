import random
import test_tabs { BrowserTab, css, open_tab, wait }
import ./design { Design }
import ./edits
import ./helpers {
  advice, clamped, clock, forecast_line, knot_at, open_my_webs, position, run_for, run_to_a_stop,
  span_tags,
}
import ./layout { Layout, Shape }
import ./point { Point }
import ./samples { corner, kite, random_web }

with test_tabs

const first_spans = "AB BD AC CD BC"

test "pressing a span moves the clamp there, and the others share the pull afresh" {
  tab = open_tab("/")
  tab.click("Clamp BD")
  expect clamped(tab, first_spans) == ["BD"] and tab.count(css(".clamp")) == 1
  expect span_tags(tab) == ["29 cm +8.6/s", "32 cm", "38 cm +8.6/s", "31 cm +8.6/s", "35 cm +4.3/s"]

  tab.press_in("Clamp BD", "enter")
  expect clamped(tab, first_spans) == ["BD"]
}

test "a knot's arrow turns clockwise, and comes round again" {
  tab = open_tab("/")
  tab.click("Turn B, which points to D")
  tab.click("Turn B, which points to C")
  tab.click("Turn B, which points to A")
  expect tab.is_visible("Turn B, which points to D")
}

test "spans and knots work from the keyboard" {
  tab = open_tab("/")
  tab.press_in("Clamp CD", "enter")
  tab.press_in("Turn A, which points to B", "space")
  expect clamped(tab, first_spans) == ["CD"] and tab.is_focused("Turn A, which points to C")
}

test "the winch pauses when an ant reaches a knot, and the ant takes the turn that's set then" {
  tab = open_tab("/")
  tab.set_frame_rate(5)
  tab.click("Clamp AB")
  tab.click("Start the winch")
  wait(8s)
  expect clock(tab) == "5.8 s" and advice(tab) == "Pip is at B, and will head for D."
  expect tab.texts(css(".stand-in")) == ["B"]

  tab.click("Turn B, which points to D")
  tab.click("Clamp BC")
  expect advice(tab) == "Pip is at B, and will head for C."
  tab.click("Carry on")
  wait(12s)
  expect advice(tab) == "Pip is at C, and will head for D."
}

test "with Pause at knots off, the winch runs to the end, and then nothing can be moved" {
  tab = open_tab("/")
  tab.set_frame_rate(5)
  tab.click("Pause at knots")
  tab.click("Start the winch")
  wait(31s)
  expect clock(tab) == "30.0 s"
  tab.fire_event("Clamp BD", "click")
  expect clamped(tab, first_spans) == ["AC"]
}

fn pick_up_clamp(tab: BrowserTab) {
  tab.hover(css(".clamp"))
  tab.pointer_down()
}

test "a clamp can be dragged to another span" {
  tab = open_tab("/")
  pick_up_clamp(tab)
  tab.hover("Clamp BC")
  expect clamped(tab, first_spans) == ["AC"] and tab.count(css(".target")) == 1
  tab.pointer_up()
  expect clamped(tab, first_spans) == ["BC"] and tab.count(css(".target")) == 0
}

test "a clamp that's dropped away from the web goes back" {
  tab = open_tab("/")
  before = position(tab, css(".clamp"))
  pick_up_clamp(tab)
  tab.point_at(css(".board"), 20.0, 20.0)
  expect position(tab, css(".clamp")) != before
  tab.pointer_up()
  expect position(tab, css(".clamp")) == before and clamped(tab, first_spans) == ["AC"]
}

test "a drag that the browser cancels moves nothing" {
  tab = open_tab("/")
  before = position(tab, css(".clamp"))
  box = tab.bounding_box("Clamp BD")
  tab.finger_down(css(".clamp"), 20.0, 20.0)
  tab.finger_move("Clamp BD", box.width / 2.0, box.height / 2.0)
  expect tab.count(css(".target")) == 1
  tab.cancel_touch()
  expect position(tab, css(".clamp")) == before and clamped(tab, first_spans) == ["AC"]
}

test "a second finger doesn't drop the clamp that the first is holding" {
  tab = open_tab("/")
  box = tab.bounding_box("Clamp BD")
  tab.finger_down(css(".clamp"), 20.0, 20.0)
  tab.finger_move("Clamp BD", box.width / 2.0, box.height / 2.0)
  tab.finger_down(css(".board"), 20.0, 20.0, finger: 2)
  tab.finger_up(finger: 2)
  expect clamped(tab, first_spans) == ["AC"]
  tab.finger_up()
  expect clamped(tab, first_spans) == ["BD"]
}

test "a right click on a clamp doesn't choose it" {
  tab = open_tab("/")
  tab.click("5. Parting ways")
  tab.right_click(css(".clamp:not(:has(.next))"))
  tab.click("Clamp BC")
  expect clamped(tab, "AB BC BD CE DF CD") == ["BC", "CD"]
}

test "with several clamps, presses move them in turn, unless one is chosen" {
  spans = "AB BC BD CE DF CD"
  tab = open_tab("/")
  tab.click("5. Parting ways")
  tab.click("Clamp BC")
  expect clamped(tab, spans) == ["BC", "CD"]
  tab.click("Clamp BD")
  expect clamped(tab, spans) == ["BC", "BD"]

  tab.press_in("Clamp BD", "enter")
  ringed = position(tab, css(".clamp:has(.next)"))
  (b, d) = (knot_at(tab, "B"), knot_at(tab, "D"))
  expect (ringed - b.toward(d, 0.5)).length() < 0.1
  tab.click("Clamp DF")
  expect clamped(tab, spans) == ["BC", "DF"]
}

test "clamping the last free span frees another" {
  tab = open_tab("/")
  tab.click("6. One must give")
  tab.click("Clamp BE")
  expect clamped(tab, "AB BC BD BE") == ["BC", "BD", "BE"]
  expect span_tags(tab) == ["20 cm +10.0/s", "30 cm", "32 cm", "30 cm"]
}

test "the only rope can't be clamped, and the page says why" {
  tab = open_tab("/")
  tab.click("2. The old paradox")
  tab.press_in("Clamp AB", "enter")
  expect tab.is_visible("There's no clamp for this rope, since one span must always stay free.")
  expect span_tags(tab) == ["20 cm +15.0/s"]
}

test "a clamp that's dropped on a clamped span goes back" {
  tab = open_tab("/")
  tab.click("5. Parting ways")
  tab.drag(css(".clamp:has(.next)"), css(".clamp:not(:has(.next))"))
  expect clamped(tab, "AB BC BD CE DF CD") == ["AB", "CD"]
}

test "a clamp that's held while the web changes doesn't land on the new one" {
  tab = open_tab("/")
  pick_up_clamp(tab)
  tab.hover("Clamp BC")
  tab.press_in("3. Leapfrog", "enter")
  tab.hover("Clamp CD")
  tab.pointer_up()
  expect clamped(tab, "AB BC CD DE") == ["AB"]
}

test "a clamp that's let go while the logbook is open goes back" {
  tab = open_tab("/")
  before = position(tab, css(".clamp"))
  pick_up_clamp(tab)
  tab.hover("Clamp BC")
  tab.press_in("Logbook", "enter")
  tab.pointer_up()
  tab.click("Play")
  tab.hover("Turn A, which points to B")
  expect position(tab, css(".clamp")) == before

  tab.click("Turn A, which points to B")
  expect clamped(tab, first_spans) == ["AC"]
}

test "whatever is pressed during a drag, no clamp follows the pointer once it's been let go" {
  set_time_limit(120s)
  tab = open_tab("/")
  pick_up_clamp(tab)
  tab.hover("Clamp BC")
  pressed =
    each("Start the winch", "Start over", "Show me", "3. Leapfrog", "How to play", "Logbook")
  tab.press_in(pressed, "enter")
  tab.pointer_up()
  tab.press("escape")
  tab.click("Play")

  tab.point_at(css(".board"), 20.0, 20.0)
  expect (position(tab, css(".clamp")) - Point { x: 20.0, y: 20.0 }).length() > 100.0
}

test "an arrow is drawn along the span that it points to" {
  tab = open_tab("/")
  tab.click("Turn B, which points to D")
  angle = (knot_at(tab, "C") - knot_at(tab, "B")).angle()
  expect tab.attribute(css("[aria-label^='Turn B'] .arrow"), "transform")
    == "rotate({angle.to_fixed(1)})"
}

test "an ant starts at its nest, and its crumb lies beside the right knot" {
  tab = open_tab("/")
  expect position(tab, css(".ant")) == knot_at(tab, "A")
  expect (position(tab, css(".crumb")) - knot_at(tab, "D")).length() < 50.0
}

// AB is 29 cm long, so Pip is at its middle after 2.9 s.
test "a clamp stays visible while an ant crosses it" {
  tab = open_tab("/")
  tab.set_frame_rate(10)
  tab.click("Clamp AB")
  tab.click("Start the winch")
  wait(2950ms)
  tab.click("Pause")
  expect (position(tab, css(".ant")) - position(tab, css(".clamp"))).length() < 4.0

  // What comes later in the drawing is on top.
  expect position(tab, css(".ant ~ g:has(> .jaw)")) == position(tab, css(".clamp"))
  tab.click("Start over")
  expect tab.count(css(".jaw")) == 1
}

// A phone is worked by a finger, and a wider window by the mouse.
fn drag_across(tab: BrowserTab, width: Int, from: Point, to: Point) {
  board = css(".board")
  if width < 600 {
    tab.finger_down(board, from.x, from.y)
    if to != from { tab.finger_move(board, to.x, to.y) }
    tab.finger_up()
  } else {
    tab.point_at(board, from.x, from.y)
    tab.pointer_down()
    if to != from { tab.point_at(board, to.x, to.y) }
    tab.pointer_up()
  }
}

fn press_at(tab: BrowserTab, width: Int, at: Point) { drag_across(tab, width, at, at) }

fn middle_of(tab: BrowserTab, span: Str) -> Point {
  knot_at(tab, span[..1]).toward(knot_at(tab, span[1..]), 0.5)
}

fn expect_kite(tab: BrowserTab, held: Str) {
  expect tab.is_visible("Turn A, which points to B") and tab.is_visible("Turn B, which points to A")
  expect clamped(tab, "AB AC BC CD") == [held]
}

test "Kite's clamp can be seen, pressed and dragged, between two arrows on a short span" {
  set_time_limit(120s)
  (width, seconds) = (each(390, 1280), each(10, 20))
  tab = open_my_webs([("Kite", kite)])
  tab.resize(width, 800)
  tab.click("Play Kite")
  run_for(tab, 50 * seconds)
  expect clock(tab) == "{seconds}.0 s"
  expect forecast_line(tab) == "If nothing changes: a win in 21.0 s."

  press_at(tab, width, middle_of(tab, "AB"))
  expect_kite(tab, "AB")
  jaw = tab.bounding_box(css(".clamp .jaw"))
  expect not tab.bounding_boxes(css(".arrow")).any(it => it.overlaps(jaw))

  board = tab.bounding_box(css(".board"))
  drag_across(tab, width, middle_of(tab, "AB"), middle_of(tab, "CD"))
  expect_kite(tab, "CD")
  expect tab.bounding_box(css(".board")) == board
  if seconds == 10 {
    expect forecast_line(tab) == "If nothing changes: a win in 18.5 s."
  }

  press_at(tab, width, middle_of(tab, "AB"))
  expect_kite(tab, "AB")
  expect forecast_line(tab) == "If nothing changes: a win in 21.0 s."
  press_at(tab, width, knot_at(tab, "B"))
  expect tab.is_visible("Turn B, which points to C")

  // BC is long, so a press near the tip of B's arrow still turns it.
  (b, c) = (knot_at(tab, "B"), knot_at(tab, "C"))
  press_at(tab, width, b + Point.at_angle((c - b).angle()) * 44.0)
  expect_kite(tab, "AB")
}

test "a letter that's written beside its knot turns the arrow, even where it lies on a span" {
  set_time_limit(120s)
  tab = open_my_webs([("Corner", edits.edited(corner, :point_arrow(1, 0)))])
  tab.click("Play Corner")
  tab.set_frame_rate(5)
  tab.click("Clamp AB")
  run_to_a_stop(tab)
  (b, letter) = (knot_at(tab, "B"), position(tab, css(".stand-in")))
  expect letter.distance_to(b, knot_at(tab, "C")) < 15.0
  press_at(tab, 1280, b.toward(letter, 1.3))
  expect tab.is_visible("Turn B, which points to C") and clamped(tab, "AB BC AC") == ["AB"]
}

// The web that's drawn with the shortest span, of some random ones that have a clamp and last 10 s.
fn tightest_web(edit rng: random.Rng, shape: Shape) -> Design {
  var found: List<(F64, Design)> = []
  while found.size < 100 {
    made = random_web(edit rng)
    var now = made.start()
    while now.tick < 520 and not now.is_over() { now.step() }
    if made.clamps.is_empty() or now.is_over() { continue }
    drawn = Layout(made.homes(), now.web.spans, shape: shape)
    for span in 0..made.spans.size {
      (from, to) = drawn.ends(span)
      found.push(((to - from).length(), made))
    }
  }

  (found.min_by(it => it.0) else panic("there are none")).1
}

fn arrow_of(tab: BrowserTab, knot: Int) -> Text? {
  target = css("[aria-label^='Turn {design.letter(knot)}']")
  if tab.count(target) == 0 { none } else { tab.attribute(target, "aria-label") }
}

test "on any web, a press on a clamp or a span's middle acts on that span, and turns no arrow" {
  set_time_limit(120s)
  (seed, width) = each((0, 390), (1, 390), (2, 390), (3, 390), (4, 1280), (5, 1280))
  var rng = random.new(seed)
  made = tightest_web(edit rng, if width < 600 { :upright } else { :wide })
  tab = open_my_webs([("Tight", made)])
  tab.resize(width, 800)
  tab.click("Play Tight")
  tab.set_frame_rate(5)
  for pressed in ["Pause at knots", "Start the winch"] { tab.click(pressed) }
  wait(10s)
  tab.click("Pause")

  knots = List.filled_by(made.knots.size, knot => knot_at(tab, design.letter(knot)))
  for plan in made.spans.sorted_by(it => (knots[it.to] - knots[it.from]).length())[..2] {
    // Each arrow is turned to the span by pressing its letter, so that it's in the way.
    for (knot, target) in [(plan.from, plan.to), (plan.to, plan.from)] {
      while arrow_of(tab, knot) is some(was) and not was.ends_with(design.letter(target)) {
        press_at(tab, width, knots[knot])
        expect arrow_of(tab, knot) != was
      }
    }

    // The first two presses clamp the span and choose its clamp. The rest go round the clamp's
    // ring.
    arrows = List.filled_by(knots.size, knot => arrow_of(tab, knot))
    (middle, along) = (middle_of(tab, plan.name()), (knots[plan.to] - knots[plan.from]).angle())
    edge = List.filled_by(8, i => middle + Point.at_angle(along + 45.0 * F64(i)) * 21.0)
    for at in [middle, middle] + edge { press_at(tab, width, at) }
    expect List.filled_by(knots.size, knot => arrow_of(tab, knot)) == arrows
    expect clamped(tab, plan.name()) == [plan.name()]

    free = made.spans.map(it => it.name()).first_where(it => clamped(tab, it).is_empty())
      else panic("no span is free")
    drag_across(tab, width, edge[0], middle_of(tab, free))
    expect clamped(tab, "{plan.name()} {free}") == [free]
  }
}
