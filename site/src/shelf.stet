// My webs, oldest first. Each is known by a number that no other ever has, whatever its title.
import json { Json }
import ./design { Design }
import ./own_web { OwnWeb }
import ./replay { Win }

pub type Shelf { pub readonly webs: Map<Int, OwnWeb> = Map(), next_id: Int = 1 }
  claim every id, _ in @webs { id < @next_id }

pub Shelf is Json

pub fn Shelf.new() -> Shelf { Shelf {} }

// This is none for a draft, and for a web that's been deleted.
pub fn Shelf.playable(self, id: Int) -> OwnWeb? {
  kept = try @webs.get(id)
  if kept.is_playable() { kept } else { none }
}

// Whether every web but this one is just as it was.
spec fn differ_only_at(before: Shelf, after: Shelf, id: Int) -> Bool {
  after.next_id >= before.next_id and every other: Int {
    other == id or after.webs.get(other) == before.webs.get(other)
  }
}

pub fn Shelf.add(edit self, added: OwnWeb) -> Int {
  claim result >= old @next_id and result < @next_id and @webs.get(result) == added
  claim differ_only_at(old self, self, result)

  id = @next_id
  @next_id += 1
  @webs[id] = added
  id
}

fn is_same_puzzle(one: OwnWeb, other: OwnWeb) -> Bool {
  one.title == other.title
    and one.design == other.design
    and one.win == other.win
    and one.par_seconds() == other.par_seconds()
}

// Adds a web that came by a link, unless it's here already.
pub fn Shelf.receive(edit self, sent: OwnWeb) -> Int {
  claim @webs.get(result) is some(kept)
    and (kept.title, kept.design, kept.win) == (sent.title, sent.design, sent.win)
    and kept.par_seconds() == sent.par_seconds()
  claim if any _, kept in old @webs { is_same_puzzle(kept, sent) } {
    identical(self, old self)
  } else {
    @webs.get(result) == sent and not (old @webs).has(result)
  }

  claim differ_only_at(old self, self, result)

  for id, kept in @webs {
    if is_same_puzzle(kept, sent) { return id }
  }

  @add(sent)
}

// Makes an edit, or undoes one. If only the title or par differs, what's been won meanwhile is
// kept.
pub fn Shelf.revise(edit self, id: Int, version: OwnWeb) {
  claim differ_only_at(old self, self, id)
  claim match (old @webs).get(id) {
    none => not @webs.has(id)
    some(was) => @webs.get(id)
      == if was.is_received {
        was
      } else if was.design == version.design {
        was.retitled(version.title).with_par(version.chosen_par)
      } else {
        version
      }
  }

  // Choosing a par never costs a web its Show me or best time, even one that's newer than
  // `version`.
  claim if (old @webs).get(id) is some(was) and was.design == version.design {
    @webs.get(id) is some(now)
      and (now.design, now.win, now.best_ticks) == (was.design, was.win, was.best_ticks)
  }

  was = @webs.get(id) else return
  if was.is_received { return }
  @webs[id] = if was.design == version.design {
    was.retitled(version.title).with_par(version.chosen_par)
  } else {
    version
  }
}

pub fn Shelf.note_win(edit self, id: Int, played: Design, won: Win) {
  claim differ_only_at(old self, self, id)

  // A game that outlasts an edit or a deletion earns nothing.
  claim if (old @webs).get(id)?.design != played { @webs.get(id) == (old @webs).get(id) }

  if edit @webs.get(id) is some(kept) { kept.note_win(played, won) }
}

pub fn Shelf.delete(edit self, id: Int) {
  claim differ_only_at(old self, self, id) and not @webs.has(id)

  @webs.retain((other, _) => other != id)
}
