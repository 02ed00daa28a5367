import random
import ./complaints
import ./edits { Edit, edited, single_rope }
import ./levels
import ./patch { Patch }
import ./samples { corner, largest, random_edit }

fn after(start: Design, steps: [Edit]) -> List<Text> {
  var draft = start
  for step in steps { draft = edited(draft, step) }
  complaints.all("Corner", draft)
}

test "the eight webs, a single rope, Corner and the largest web all keep the limits" {
  for it in levels.all { expect faults(it.title, it.design) == [] }
  for it in [single_rope, corner, largest] { expect design_faults(it) == [] }
}

test "a knot right at a limit is within it, and one centimeter more isn't" {
  expect after(corner, [:move_knot(1, 25, 0)]) == []
  expect after(corner, [:move_knot(1, 24, 0)]) == ["B is too near AC. It must be 15 cm away."]
  expect after(single_rope, [:move_knot(1, 20, 0)]) == []
  expect after(single_rope, [:move_knot(1, 19, 0)])
    == ["A is too near B. Knots must be 20 cm apart."]

  // This rope's length would round up to 20 cm.
  expect after(single_rope, [:move_knot(1, 14, 14)]).size == 1

  expect after(single_rope, [:move_knot(1, -80, -50)]) == []
  expect after(single_rope, [:move_knot(1, -81, 51)]) == [
    "B and A are 81 cm apart in x. The knots must fit within 80 cm.",
    "A and B are 51 cm apart in y. The knots must fit within 50 cm.",
  ]
}

test "spans must be in one piece, with none crossing or doubled, and one free" {
  expect after(corner, [:set_clamp(0, true), :set_clamp(1, true), :cut(2)])
    == ["No span is free. Take a clamp off one."]
  expect after(corner, [:add_knot(0, 30)]) == ["D isn't joined to the rest."]
  expect after(corner, [:add_knot(0, 30), :join(1, 3)]) == ["BD crosses AC."]
  expect after(corner, [:add_knot(0, 30), :join(2, 3)]) == []
  expect after(corner, [:join(1, 0)]) == ["BA is doubled."]
  expect after(corner, [:cut(0), :cut(1)]) == ["A isn't joined to the rest."]
  expect after(corner, [:add_knot(70, 0), :add_knot(70, 30), :join(3, 4)])
    == ["D and E aren't joined to the rest."]
}

test "there can't be too many knots or spans, or too few knots or ants" {
  expect after(largest, [:join(1, 6)]) == ["A web can have 12 spans at most, not 13."]
  expect after(largest, [:add_knot(40, 25)]).has("A web must have 2 to 8 knots, not 9.")
  expect after(single_rope, [:remove_ant(0), :remove_knot(0), :remove_knot(0)])
    == ["A web must have 2 to 8 knots, not 0.", "There's no ant. A web must have 1 to 4."]
}

test "an ant needs a nest and a crumb, and its numbers and the winch's have limits" {
  expect after(corner, [:remove_knot(2)]) == ["Pip has no crumb. Choose a knot for it."]
  expect after(corner, [:remove_knot(0)]) == ["Pip has no nest. Choose a knot for it."]
  pip = corner.ants[0]
  expect after(corner, [:change_ant(0, AntPlan { ..pip, crumb: 0, strength: 121, start: 31 })]) == [
    "Pip's crumb must be away from its nest.",
    "Pip's strength must be 1 to 120 s.",
    "Pip's start must be at 0 to 30 s.",
  ]
  expect after(corner, [:change_ant(0, AntPlan { ..pip, strength: 0, start: -1 })]).size == 2
  expect after(corner, [:change_ant(0, AntPlan { ..pip, strength: 1 }), :set_winch(1)]) == []
  expect after(corner, [:set_winch(101)]) == ["The winch must pull 1 to 100 cm/s, not 101."]
  expect after(corner, [:set_winch(0)]).size == 1
}

test "a title is measured in characters, and not in bytes" {
  for title in ["é", "é".repeat(30)] { expect faults(title, corner) == [] }
  for title in ["", "  ", "e".repeat(31)] { expect faults(title, corner) == [:title] }
}

// The limits as README.md words them, by another route than the program's.
fn keeps_the_limits(draft: Design) -> Bool {
  (homes, spans) = (draft.homes(), draft.spans)
  var reached = [0].list()
  for _ in homes {
    for it in spans {
      if reached.has(it.from) != reached.has(it.to) { reached.extend([it.from, it.to]) }
    }
  }

  lines = spans.map(it => Patch { from: homes[it.from], to: homes[it.to] })
  2 <= homes.size <= 8
    and spans.size <= 12
    and draft.clamps.size < spans.size
    and 1 <= draft.winch <= 100
    and 1 <= draft.ants.size <= 4
    and draft.ants.all(
      it => it.nest is some(nest)
        and it.crumb is some(crumb)
        and nest != crumb
        and 1 <= it.strength <= 120
        and 0 <= it.start <= 30
    )
    and every i, home in homes {
      reached.has(i)
        and homes.all(other => other.x - home.x <= 80.0 and other.y - home.y <= 50.0)
        and homes[..i].all(other => (other - home).length() > 19.999_999)
        and every span, it in lines {
          spans[span].touches(i) or home.distance_to(it.from, it.to) > 14.999_999
        }
    }
    and every i, one in spans {
      every j, other in spans[..i] {
        shared = [one.from, one.to].count(end => other.touches(end))
        shared == 1 or (shared == 0 and not lines[i].touches(lines[j]))
      }
    }
}

test "after any edits, a web has no faults just when it keeps the limits" (seed: u32) {
  var rng = random.new(seed)
  var sound = (levels.all.map(it => it.design) + [largest, corner])[rng.below(10)]
  var draft = sound
  for _ in 0..150 {
    draft = edited(draft, random_edit(edit rng, draft))
    expect complaints.all("A web", draft).is_empty() == keeps_the_limits(draft)
    if keeps_the_limits(draft) {
      expect draft.start().web.spans.size == draft.spans.size
      sound = draft
    } else if rng.below(3) == 0 {
      draft = sound
    }
  }
}
