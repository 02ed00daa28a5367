import json
import random
import test_tabs { BrowserTab, becomes_true, css, open_tab, wait }
import ./design
import ./game { Game, Move }
import ./helpers { advice, clamped, clock, open_web_named, ringed, run_to_a_stop, web_title }
import ./level { Level }
import ./records { Records }
import ./storage_helpers { records_key, saved_logbook }
import ./words

with test_tabs

fn press_span(tab: BrowserTab, chosen: Level, span: Int) {
  tab.press_in("Clamp {chosen.design.spans[span].name()}", "enter")
}

// Makes a move as a player would: by choosing the clamp and then a span, or by turning the arrow.
fn make_by_hand(tab: BrowserTab, chosen: Level, now: Game, move: Move) {
  match move {
    :clamp(clamp, span) => {
      press_span(tab, chosen, now.web.clamps[clamp])
      press_span(tab, chosen, span)
    }
    :arrow(knot, span) => {
      (from, to) = (design.letter(knot), design.letter(now.web.spans[span].other_end(knot)))
      if now.web.arrows[knot] == span { return }
      for _ in now.web.spans {
        if tab.is_visible("Turn {from}, which points to {to}") { return }
        tab.press_in(css("[aria-label^='Turn {from}']"), "enter")
      }
    }
    :choose(clamp) => press_span(tab, chosen, now.web.clamps[clamp])
  }
}

// Plays a level's solution on the page, pausing at each knot, and returns how the game should end.
fn solve_by_hand(tab: BrowserTab, chosen: Level) -> Game {
  tab.set_frame_rate(4)
  tab.click("Fast")
  var now = chosen.start()
  while not now.is_over() {
    for move in chosen.moves_due(now) {
      make_by_hand(tab, chosen, now, move)
      expect now.make(move)
    }

    now.step()
    while not now.is_over() and now.ants_at_knots().is_empty() { now.step() }
    tab.click(css(".winch-button"))
    expect becomes_true(20s, () => tab.texts(css(".winch-button")) != ["Pause"])
    expect clock(tab) == words.clock(now.tick)
  }

  now
}

test "a player can earn each web's star, and each ant's own trip is logged once" {
  set_time_limit(120s)
  number = each(0..levels.all.size)
  chosen = levels.all[number]
  tab = open_tab("/")
  tab.click("{number + 1}. {chosen.title}")
  end = solve_by_hand(tab, chosen)

  who = if chosen.design.ants.size == 1 { "Pip" } else { "Every ant" }
  expect advice(tab)
    == "{who} is fed, in {words.clock(end.tick)}! That's within par, and earns a star."
  expect tab.texts(css(".winch-button")) == [if number == 7 { "Try again" } else { "Next web" }]

  book = saved_logbook(tab)
  expect book.entries.map(it => Int(it.trip.name)).sorted()
    == chosen.design.ants.map(it => Int(it.name))
  expect book.entries.all(it => it.level_title == chosen.title and it.trip.ending == :arrived)
}

test "the page opens on the first web that hasn't been won, or on the first if all have" {
  (won, opened) = each((3, "4. The long way round"), (8, "1. First crumb"))
  var slow_wins = Records {}
  for played in levels.all[..won] { slow_wins.note_win(played.id, 9000) }

  tab = open_tab("/")
  tab.store(:local, records_key, json.encode(slow_wins))
  tab.reload()
  expect web_title(tab) == opened
}

test "time in a hidden tab costs the ants no more than a quarter of a second" {
  tab = open_tab("/")
  tab.set_frame_rate(50)
  tab.click("Start the winch")
  wait(1010ms)
  tab.hide()
  wait(20s)
  tab.show()
  wait(50ms)
  expect clock(tab) == "1.3 s"
}

test "Show me starts afresh each time, and Start over or another web hands the game back" {
  tab = open_tab("/")
  tab.click("Clamp CD")
  for _ in 0..2 {
    tab.click("Show me")
    wait(1s)
    expect clock(tab) == "1.0 s" and clamped(tab, "AB BD AC CD BC") == ["BD"]
  }

  tab.click(each("Start over", "3. Leapfrog"))
  wait(1s)
  tab.click("Clamp BC")
  expect clock(tab) == "0.0 s" and clamped(tab, "AB BC CD") == ["BC"]
}

test "going back before the winch has started keeps the moves that were made" {
  tab = open_tab("/")
  tab.click("Clamp BD")
  tab.press("b")
  expect clock(tab) == "0.0 s" and clamped(tab, "AC BD") == ["BD"]
}

const parting_spans = "AB BC BD CE DF CD"
const orb_spans = "AB BC CD DE EF FA AG BG CG DG EG FG"

test "after Back a knot, the same press moves the same clamp" {
  tab = open_web_named("5. Parting ways")
  for _ in 0..2 { run_to_a_stop(tab) }
  tab.click("Clamp BC")
  expect clock(tab) == "4.4 s" and clamped(tab, parting_spans) == ["BC", "CD"]

  tab.click("Back a knot")
  expect clock(tab) == "4.0 s" and clamped(tab, parting_spans) == ["AB", "CD"]
  expect ringed(tab, parting_spans) == "AB"
  tab.click("Clamp BC")
  expect clamped(tab, parting_spans) == ["BC", "CD"]
}

test "Back a knot rings a clamp that was chosen and not moved" {
  tab = open_web_named("5. Parting ways")
  run_to_a_stop(tab)
  tab.press_in("Clamp CD", "enter")
  run_to_a_stop(tab)
  tab.press_in("Clamp AB", "enter")
  expect clock(tab) == "4.4 s" and ringed(tab, parting_spans) == "AB"

  tab.click("Back a knot")
  expect clock(tab) == "4.0 s" and ringed(tab, parting_spans) == "CD"
}

test "Back a knot restores the order in which the other clamps follow the ringed one" {
  tab = open_web_named("8. The orb web")
  run_to_a_stop(tab)
  expect clock(tab) == "2.0 s"
  tab.click("Clamp AG")
  tab.click("Back a knot")
  expect clock(tab) == "0.0 s" and clamped(tab, orb_spans) == ["AB", "CD", "EF"]

  tab.click("Clamp AG")
  expect clamped(tab, orb_spans) == ["CD", "EF", "AG"]
  tab.click("Clamp BG")
  expect clamped(tab, orb_spans) == ["EF", "AG", "BG"]
}

type Onward = to_a_stop | a_little | back_a_knot

// `order` has the clamped spans, starting with the ringed one.
fn press_and_compare(tab: BrowserTab, spans: Str, edit order: List<Text>, span: Text) {
  tab.press_in("Clamp {span}", "enter")
  order = if order.has(span) {
    [span] + order.filter(it => it != span)
  } else {
    order[1..] + [span]
  }

  expect clamped(tab, spans).sorted() == order.sorted() and ringed(tab, spans) == order[0]
}

test "Back a knot puts the clamps, the ring and their order back as they were left" {
  set_time_limit(120s)
  (name, spans) = each(("5. Parting ways", parting_spans), ("8. The orb web", orb_spans))
  names = spans.words().list().map(span => Text(span))
  tab = open_web_named(name)
  tab.click("Fast")

  var order = clamped(tab, spans), left = List<(Text, List<Text>)>()
  var rng = random.new(each(1, 2, 3, 4, 5, 6))
  for turn in 1..=20 {
    is_over = tab.count(css(".advice.over")) == 1
    for _ in 0..rng.below(3) {
      if not is_over {
        press_and_compare(tab, spans, edit order, names[rng.below(names.size)])
      }
    }

    onward = if turn == 20 { Onward.back_a_knot } else { Onward.all[rng.below(3)] }
    if onward == :back_a_knot {
      tab.press("b")
      (time, as_left) = left.pop() else continue
      order = as_left
      expect clock(tab) == time
      expect clamped(tab, spans).sorted() == order.sorted() and ringed(tab, spans) == order[0]
    } else if not is_over {
      if tab.count(css(".stand-in")) > 0 { left.push((clock(tab), order)) }
      if onward == :to_a_stop {
        run_to_a_stop(tab)
      } else {
        tab.click(css(".winch-button"))
        wait(600ms)
        if tab.texts(css(".winch-button")) == ["Pause"] { tab.click("Pause") }
      }
    }
  }

  // Moving each clamp in turn shows the order behind the ringed one.
  for _ in 0..order.size {
    free = names.first_where(span => not order.has(span)) else panic("no span is free")
    press_and_compare(tab, spans, edit order, free)
  }
}
