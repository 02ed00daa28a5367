import random
import test_tabs { BrowserTab, becomes_true, css, open_tab, wait }
import ./attempt { Attempt }
import ./design
import ./drawing { boxes, read_board }
import ./helpers { clock, cut_off, open_my_webs, open_web, play_out, span_tags }
import ./layout { Shape }
import ./level { Level }
import ./levels
import ./samples { random_web }

test "The orb web's labels can be read whole, before the start and at the end" with test_tabs {
  set_time_limit(120s)
  tab = open_tab("/")
  tab.resize(each(390, 1280), 800)
  tab.click("8. The orb web")
  at_first = read_board(tab, levels.all[7]).faults()
  play_out(tab)
  expect read_board(tab, levels.all[7]).faults() + at_first == []

  expect tab.texts(css("[aria-label='Clamp EG'] .tag")) == ["129 cm"]
  expect tab.texts(css("[aria-label='Clamp AG'] .tag")) == ["135 cm"]
  expect tab.texts(css(".growth-list li")) == [
    "AB clamped", "BC +6.4 cm/s", "CD clamped", "DE +6.4 cm/s", "EF clamped", "FA +6.4 cm/s",
    "AG +3.2 cm/s", "BG +6.4 cm/s", "CG +12.8 cm/s", "DG +6.4 cm/s", "EG +3.2 cm/s",
    "FG +12.8 cm/s",
  ]
}

fn open_for_a_fast_run(number: Int, width: Int) -> BrowserTab {
  tab = open_web(number)
  tab.resize(width, 800)
  tab.click("Pause at knots")
  tab.click("Fast")
  tab
}

// Either every free span's label has its growth, or there's a list with every span's.
fn shows_all_growth(tab: BrowserTab) -> Bool {
  tags = span_tags(tab)
  (labeled, listed) =
    (tags.count(tag => tag.ends_with("/s")), tab.texts(css(".growth-list li")).size)
  (labeled, listed) == (tags.size - tab.count(css(".clamp")), 0)
    or (labeled, listed) == (0, tags.size)
}

fn is_over(tab: BrowserTab) -> Bool { tab.count(css(".advice.over")) == 1 }

test "no label touches anything, on any web, left alone or by Show me" with test_tabs {
  set_time_limit(120s)
  number = each(0..levels.all.size)
  tab = open_for_a_fast_run(number, each(390, 1280))
  tab.click(each("Start the winch", "Show me"))
  expect becomes_true(30s, () => is_over(tab))

  // Back a knot visits each moment at which an ant stood at one, down to the start.
  loop {
    expect (clock(tab), read_board(tab, levels.all[number]).faults()) == (clock(tab), [])
    expect shows_all_growth(tab)
    if tab.is_disabled("Back a knot") { break }
    tab.press("b")
  }
}

test "no label touches anything, whatever the player presses" with test_tabs {
  set_time_limit(120s)
  number = each(0..levels.all.size)
  width = each(390, 1280)
  chosen = levels.all[number]
  tab = open_for_a_fast_run(number, width)

  var rng = random.new(number + width)
  while not is_over(tab) {
    for _ in 0..3 {
      tab.press_in(
        "Clamp {chosen.design.spans[rng.below(chosen.design.spans.size)].name()}",
        "enter",
      )
      knot = css("[aria-label^='Turn {design.letter(rng.below(chosen.design.knots.size))}']")
      if tab.count(knot) == 1 { tab.press_in(knot, "enter") }
    }

    expect (clock(tab), read_board(tab, chosen).faults()) == (clock(tab), [])
    expect shows_all_growth(tab)
    tab.press("p")
    wait(3s)
    if not is_over(tab) { tab.press("p") }
  }
}

// This is the tightest board that a search has found. It has no room to keep for what isn't drawn.
test "the labels fit a phone's orb web with BC, BG and EF clamped throughout" with test_tabs {
  set_time_limit(120s)
  tab = open_for_a_fast_run(7, 390)
  tab.press_in("Clamp BC", "enter")
  tab.press_in("Clamp BG", "enter")
  tab.click("Start the winch")
  expect becomes_true(30s, () => (clock(tab).strip_suffix(" s")?.to_float() else 0.0) >= 26.0)
  tab.press("p")
  for (knot, target) in [("A", "B"), ("E", "G"), ("G", "F")] {
    while tab.count(css("[aria-label='Turn {knot}, which points to {target}']")) == 0 {
      tab.press_in(css("[aria-label^='Turn {knot}']"), "enter")
    }
  }

  expect read_board(tab, levels.all[7], rings: ".halo.next").faults() == []
}

// The old paradox's one span lies square to the screen, so its label's box is a line high.
test "the lettering is 14 units high, and 16 on a phone" with test_tabs {
  (width, board_width, lettering) = each((1280, 900.0, 14.0), (390, 500.0, 16.0))
  label = boxes(open_for_a_fast_run(1, width), ".span .tag", board_width)[0]

  // "20 cm +15.0/s" is 6.48 ems wide in bold Arial.
  expect (max(label.width, label.height) / 6.48).is_near(lettering, 0.2)
}

fn do_all_fit(chosen: Level, now: Game) -> Bool {
  Shape.all.all(shape => {
    picture = Layout(chosen.design.homes(), now.web.spans, shape: shape)
    Labels(picture, now, Perches(picture, chosen.design.ants)).do_all_fit()
  })
}

test "every label finds room at every tick, left alone or by Show me" {
  set_time_limit(120s)
  var played = Attempt(levels.all[each(0..levels.all.size)], is_shown: each(false, true))
  loop {
    expect do_all_fit(played.level, played.timeline.now)
    if played.timeline.now.is_over() { break }
    played.step()
  }
}

// Long waits between a few moves pull a web furthest out of shape.
test "every label finds room, whatever moves are made" (seed: u32) {
  set_time_limit(120s)
  var rng = random.new(seed)
  for chosen in levels.all {
    var now = chosen.start()
    spans = copy now.web.spans
    while not now.is_over() {
      for clamp in 0..now.web.clamps.size { _ = now.make(:clamp(clamp, rng.below(spans.size))) }
      for _ in spans {
        _ = now.make(:arrow(rng.below(chosen.design.knots.size), rng.below(spans.size)))
        expect do_all_fit(chosen, now)
      }

      for _ in 0..rng.below(1500) {
        if not now.is_over() { now.step() }
      }
    }

    expect do_all_fit(chosen, now)
  }
}

test "on a web of any shape, each label that's drawn is clear of the rest" (seed: u32) {
  var rng = random.new(seed)
  made = random_web(edit rng)
  var now = made.start()
  for _ in 0..rng.below(3000) {
    if not now.is_over() { now.step() }
  }

  picture = Layout(made.homes(), now.web.spans, shape: Shape.all[rng.below(2)])
  seats = Perches(picture, made.ants)
  found = Labels(picture, now, seats)
  expect found.is_crowded or found.do_all_fit()

  ropes = footprints.ropes(picture)
  var taken = pieces_in_play(picture, now, seats, keeps_room: false)
  for span, spot in found.places {
    place = spot else continue
    ems = width_in_ems(words.length(picture.spans[span].length))
    room = place.patch(ems, picture.shape.lettering)
    expect not (taken + ropes[..span] + ropes[span + 1..]).any(it => it.touches(room))
    taken.push(room)
  }
}

// The first generated web that has no room for one of its lengths on a phone, and that span.
fn web_without_room() -> (Design, Int) {
  for seed in 0..1000 {
    var rng = random.new(seed)
    made = random_web(edit rng)
    now = made.start()
    picture = Layout(made.homes(), now.web.spans, shape: :upright)
    places = Labels(picture, now, Perches(picture, made.ants)).places
    if places.count(it => it is none) == 1 and places.find(none) is some(span) {
      return (made, span)
    }
  }

  panic("every web had room")
}

test "a length with no room on the board joins the list under the buttons" with test_tabs {
  set_time_limit(120s)
  (tight, span) = web_without_room()
  tab = open_my_webs([("Tight", tight)])
  tab.resize(390, 800)
  tab.click("Play Tight")
  (name, cm) = (tight.spans[span].name(), tight.cm(tight.spans[span]))
  expect tab.count(css("[aria-label='Clamp {name}'] .tag")) == 0
  expect span_tags(tab).size == tight.spans.size - 1

  listed = tab.texts(css(".growth-list li"))
  expect listed.size == tight.spans.size and listed[span].starts_with("{name} {cm} cm ")
  expect tab.count(css(".with-length")) == 1 and cut_off(tab, [".growth-list li"]) == []
}
