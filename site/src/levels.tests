import ./game { Game, Move }
import ./units

fn play(chosen: Level, is_solving: Bool) -> Game {
  var now = chosen.start()
  while not now.is_over() {
    if is_solving {
      for move in chosen.moves_due(now) { expect now.make(move) }
    }

    now.step()
  }

  now
}

test "every level's solution feeds every ant, within par" {
  chosen = all[each(0..all.size)]
  end = play(chosen, is_solving: true)
  expect end.is_won()
  expect chosen.is_within_par(end.tick)
}

test "only the old paradox is won by doing nothing" {
  expect all.filter(it => play(it, is_solving: false).is_won()).map(it => it.id) == ["old-paradox"]
}

test "no one place for the clamp wins Leapfrog" {
  var now = leapfrog.start()
  _ = now.make(:clamp(0, each(0..4)))
  while not now.is_over() { now.step() }
  expect not now.is_won()
}

test "levels have ids of their own, and their ants have names of their own" {
  expect Set.of(all.map(it => it.id)).size == all.size
  for it in all {
    expect Set.of(it.design.ants.map(job => job.name)).size == it.design.ants.size
  }
}

test "the first level starts as it's written" {
  now = first_crumb.start()
  expect now.web.spans.map(span => units.in_cm(span.length)) == [29.0, 32.0, 38.0, 31.0, 35.0]
  expect now.web.clamps == [2] and now.web.arrows == [0, 1, 3, 1]
  expect units.in_cm(now.pull * units.ticks_per_second) == 30.0
}

test "whatever is tried, the web grows by all that the winch pulls" (tries: List<(u8, u8, Bool)>) {
  var now = orb_web.start()
  before = now.web.spans.sum(span => Int(span.length))
  for (which, span, is_clamp) in tries {
    (piece, target) = (Int(which % 8), Int(span % 13))
    _ = now.make(if is_clamp { Move.clamp(piece, target) } else { Move.arrow(piece, target) })
    for _ in 0..20 { now.step() }
    expect Set.of(now.web.clamps).size == 3
  }

  expect now.web.spans.sum(span => Int(span.length)) == before + now.tick * 12_800
}

test "the last level's errands start as they're written" {
  errands = orb_web.start().ants.map(walker => walker.errand)
  expect errands.map(job => (job.nest, job.crumb)) == [(0, 3), (4, 1), (2, 5), (3, 0)]
  expect errands.map(job => Int(job.sets_out)) == [0, 100, 200, 300]
  expect errands.all(job => job.stamina == 1300)
}

test "every level starts with the clamps that it names" {
  clamped = all.map(chosen => {
    chosen.start().web.clamps.map(span => chosen.design.spans[span].name()).join(" ")
  })

  expect clamped == ["AC", "", "AB", "BC", "AB CD", "AB BC BD", "AB EF", "AB CD EF"]
}
