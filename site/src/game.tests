import ./units { per_cm, ticks_per_second }
import ./web { Span }

fn pip(crumb: Int, stamina_seconds: Int = 60, sets_out_seconds: Size = 0) -> Errand {
  sets_out = sets_out_seconds * ticks_per_second
  Errand { name: :pip, nest: 0, crumb, sets_out, stamina: stamina_seconds * ticks_per_second }
}

// Spans of 20 cm in a row, with every arrow pointing onward.
fn row(span_count: Size, take clamps: List<Int>, cm_per_second: Size, errand: Errand) -> Game {
  spans = List.filled_by(span_count, i => {
    Span { from: i, to: i + 1, stiffness: :soft, length: 20 * per_cm }
  })

  arrows = List.filled_by(span_count + 1, knot => min(Int(knot), span_count - 1))
  unstretched = Web.of(spans, clamps, arrows) else panic("the row was refused")
  Game(unstretched, [errand], cm_per_second * per_cm / ticks_per_second)
}

fn play_out(edit game: Game) -> F64 {
  while not game.is_over() { game.step() }
  units.in_seconds(game.tick)
}

// An ant of speed v crosses a rope of length L that grows by r in (L / r) * (e^(r / v) - 1).
test "one rope takes as long as the textbook says" {
  rate: Size = each(1, 5, 10, 15)
  var game = row(1, [], rate, pip(1))
  expected = 20.0 / F64(rate) * ((F64(rate) / 5.0).exp() - 1.0)
  expect play_out(edit game).is_near(expected, 0.2)
  expect game.is_won()
}

test "stretch behind an ant doesn't slow it, and stretch ahead does" {
  var behind = row(2, [0], 10, pip(2))
  for _ in 0..200 { behind.step() }
  expect behind.ants_at_knots().size == 1 and behind.make(:clamp(0, 1))

  // The second span took 40 cm while the ant crossed the first, and 60 cm takes 12 seconds.
  expect play_out(edit behind).is_near(16.0, 0.021)

  var ahead = row(2, [0], 10, pip(2))
  expect play_out(edit ahead) > 40.0
}

test "an ant that has given up keeps its fraction as the span stretches on" {
  var game = row(1, [], 15, pip(1, stamina_seconds: 2))
  expect play_out(edit game) == 2.0
  expect game.ants[0].fate == :gave_up and not game.is_won()

  before = game.ants[0].covered
  for _ in 0..100 { game.step() }
  expect game.web.spans[0].length == 80 * per_cm
  expect game.ants[0].covered == before
}

test "an ant that arrives with its last stride is fed" {
  var game = row(1, [], 0, pip(1, stamina_seconds: 4))
  expect play_out(edit game) == 4.0 and game.is_won()
}

test "an ant waits in its nest, and only gets hungrier once it has left" {
  var game = row(1, [], 0, pip(1, stamina_seconds: 4, sets_out_seconds: 3))
  expect game.ants_at_knots().is_empty()
  expect play_out(edit game) == 7.0 and game.is_won()
}

test "an ant follows an arrow even back the way it came" {
  var game = row(2, [], 0, pip(2, stamina_seconds: 10))
  expect game.make(:arrow(1, 0))
  _ = play_out(edit game)
  expect game.ants[0].legs.map(leg => leg.to) == [1, 0, 1]
  expect not game.is_won()
}

test "no move is allowed once the game is over" {
  var game = row(2, [0], 0, pip(1))
  _ = play_out(edit game)
  expect not game.make(:clamp(0, 1))
}

test "a move changes just the clamp or the arrow that it names" {
  var game = row(4, [0, 1], 0, pip(4))
  expect game.make(:clamp(1, 3))
  expect game.web.clamps == [0, 3] and game.web.arrows == [0, 1, 2, 3, 3]
  expect game.make(:arrow(2, 1))
  expect game.web.clamps == [0, 3] and game.web.arrows == [0, 1, 1, 3, 3]
  expect not game.make(:clamp(0, 3)) and not game.make(:arrow(2, 0))
}

test "a game goes on until its last ant has ended, and one hungry ant loses it" {
  errands = [pip(1), Errand { ..pip(2, stamina_seconds: 5), name: :moss }]
  var game = Game(row(2, [], 0, pip(1)).web, errands, 0)
  for _ in 0..249 { game.step() }
  expect game.ants.map(walker => walker.fate) == [:fed, :hungry]
  expect not game.is_over() and not game.is_won()

  game.step()
  expect game.ants.map(walker => walker.fate) == [:fed, :gave_up]
  expect game.is_over() and not game.is_won()
}
