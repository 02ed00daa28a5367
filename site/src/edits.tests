import ./levels
import ./samples { corner }

fn span_names(laid_out: Design) -> List<Text> { laid_out.spans.map(plan => plan.name()) }

test "Corner can be made from a single rope" {
  var made = single_rope
  steps: List<Edit> = [
    :add_knot(5, 5),
    :move_knot(2, 40, 30),
    :join(1, 2),
    :join(0, 2),
    :set_rubber(1, :soft),
    :set_rubber(2, :stiff),
    :set_clamp(2, true),
    :point_arrow(1, 1),
    :set_winch(18),
    :change_ant(0, ant_plan(:pip, "AC", strength: 40)),
  ]
  for step in steps { made = edited(made, step) }
  expect made == corner
  expect made.spans.map(plan => made.cm(plan)) == [40, 30, 50]
}

test "a cut span takes its clamp, and its arrows turn to what's left" {
  expect edited(corner, :cut(2)).clamps == []

  cut = edited(corner, :cut(0))
  expect span_names(cut) == ["BC", "AC"] and cut.clamps == [1]
  expect cut.knots.map(knot => knot.arrow) == [1, 0, 0]
  expect edited(cut, :cut(1)).knots[0].arrow is none
}

test "a removed knot takes its spans, and its ants lose their nest or their crumb" {
  without_b = edited(corner, :remove_knot(1))
  expect span_names(without_b) == ["AB"] and without_b.clamps == [0]
  expect (without_b.ants[0].nest, without_b.ants[0].crumb) == (0, 1)

  without_c = edited(corner, :remove_knot(2))
  expect span_names(without_c) == ["AB"] and without_c.clamps == []
  expect (without_c.ants[0].nest, without_c.ants[0].crumb) == (0, none)
}

// The same web by its knots' places, which no removal renumbers.
fn ropes_by_place(laid_out: Design) -> List<(Int, Int, Int, Int, Stiffness, Bool)> {
  List.filled_by(laid_out.spans.size, span => {
    plan = laid_out.spans[span]
    (from, to) = (laid_out.knots[plan.from], laid_out.knots[plan.to])
    (from.x, from.y, to.x, to.y, plan.stiffness, laid_out.clamps.has(span))
  })
}

test "removing any knot of any web leaves the other spans just as they were" {
  before = levels.all[each(0..levels.all.size)].design
  for knot, gone in before.knots {
    kept = ropes_by_place(before)
      .filter(it => (it.0, it.1) != (gone.x, gone.y) and (it.2, it.3) != (gone.x, gone.y))
    expect ropes_by_place(edited(before, :remove_knot(knot))) == kept
  }
}
