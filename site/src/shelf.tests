import ./edits { edited }
import ./samples { corner }
import ./limits

fn win_in(ticks: Size) -> Win { Win { moves: [], ticks } }

// Its par in seconds, and its best time in ticks.
fn times(kept: Shelf, id: Int) -> (Int?, Int?) {
  found = kept.webs.get(id) else panic("there's no such web")
  (found.level().par_seconds, found.best_ticks)
}

const faster_winch = edited(corner, :set_winch(19))

test "par is the maker's fastest win, and counts for no other web of that title" {
  var kept = Shelf()
  (one, other) = (kept.add(OwnWeb("Corner", corner)), kept.add(OwnWeb("Corner", corner)))
  for ticks in [1975, 1852, 1975] { kept.note_win(one, corner, win_in(ticks)) }
  expect times(kept, one) == (38, 1852) and times(kept, other) == (none, none)
}

test "an edit clears par and the best time, and a game from before it earns nothing" {
  var kept = Shelf()
  id = kept.add(OwnWeb("Corner", corner))
  kept.note_win(id, corner, win_in(1852))
  before = copy kept.webs.get(id) else panic("it wasn't kept")
  kept.revise(id, before.redesigned(faster_winch))
  kept.note_win(id, corner, win_in(500))
  expect times(kept, id) == (none, none)

  kept.note_win(id, faster_winch, win_in(500))
  kept.revise(id, before)
  expect times(kept, id) == (38, 1852)
}

test "undoing a new title keeps a win that came after it" {
  var kept = Shelf()
  first = OwnWeb("Corner", corner)
  id = kept.add(first)
  kept.revise(id, first.retitled("First crumb"))
  kept.note_win(id, corner, win_in(500))
  kept.revise(id, first)
  expect kept.webs.get(id)?.title == "Corner" and times(kept, id) == (10, 500)
}

test "a received web is added once, keeps the sender's par, and can't be edited" {
  var kept = Shelf()
  sent = OwnWeb.received("Corner", corner, win_in(1852))
  id = kept.receive(sent)
  kept.note_win(id, corner, win_in(500))
  kept.revise(id, sent.redesigned(faster_winch))
  expect kept.receive(sent) == id and kept.webs.size == 1 and times(kept, id) == (38, 500)
  expect kept.receive(OwnWeb.received("Corner", corner, win_in(500))) != id
}

test "a deleted web's number is never used again, even after a reload" {
  var kept = Shelf()
  id = kept.add(OwnWeb("Corner", corner))
  kept.delete(id)
  var reloaded = json.decode<Shelf>(json.encode(kept))
  expect reloaded.add(OwnWeb("Corner", corner)) != id
}

fn web_at(kept: Shelf, id: Int) -> OwnWeb { kept.webs.get(id) else panic("there's no such web") }

test "a chosen par outlasts a faster win, and undoing the choice keeps that win" {
  var kept = Shelf()
  id = kept.add(OwnWeb("Corner", corner))
  kept.note_win(id, corner, win_in(1852))
  before = web_at(kept, id)
  kept.revise(id, before.with_par(40))
  kept.note_win(id, corner, win_in(500))
  expect times(kept, id) == (40, 500) and web_at(kept, id).win == win_in(500)
  kept.revise(id, before)
  expect times(kept, id) == (10, 500)
}

test "the star goes by the chosen par, to the tick" {
  (ticks, has_star) = each((1850, true), (1851, false))
  var own = OwnWeb("Corner", corner)
  own.note_win(corner, win_in(ticks))
  expect own.has_star() and own.with_par(37).has_star() == has_star
}

test "no par can be chosen for a web that's unwon or received" {
  fixed = each(OwnWeb("Corner", corner), OwnWeb.received("Corner", corner, win_in(1852)))
  expect fixed.with_par(45) == fixed
}

test "received webs are the same just when their pars are, whether or not those were chosen" {
  var kept = Shelf()
  pars: List<limits.Par?> = [none, 38, 40, 45, 40]
  var ids = List<Int>()
  for par in pars {
    ids.push(kept.receive(OwnWeb.received("Corner", corner, win_in(1852), chosen_par: par)))
  }

  expect ids == [1, 1, 2, 3, 2]
}
