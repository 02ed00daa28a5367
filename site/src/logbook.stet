// The trips that have ended, oldest first.
import json { Json }
import ./trip { Trip }

pub const capacity = 60

// `own_web` is the web's number among My webs, if it isn't one of the eight.
pub data Entry { number: Int, level_title: Text, trip: Trip, own_web: Int? = none }

pub data Logbook { entries: List<Entry> = [] }
pub Logbook is Json

// The entries that a new trip doesn't repeat.
spec fn Logbook.others(self, level_title: Str, own_web: Int?, trip: Trip) -> [Entry] {
  @entries.filter(entry => {
    is_same_web = match own_web {
      none => entry.own_web is none and entry.level_title == level_title
      some(id) => entry.own_web == id
    }

    not (is_same_web and entry.trip == trip)
  })
}

// The eight are told apart by their titles, and My webs by their numbers.
fn Entry.is_from(self, level_title: Str, own_web: Int?) -> Bool {
  @own_web == own_web and (own_web is not none or @level_title == level_title)
}

spec fn are_numbered_in_order(entries: [Entry]) -> Bool {
  every later in 0..entries.size {
    every earlier in 0..later { entries[earlier].number < entries[later].number }
  }
}

// Whether this is the oldest ordinary trip, or the oldest of all if none is ordinary.
spec fn is_first_to_go(entries: [Entry], at: Int) -> Bool {
  if entries.all(entry => entry.trip.beat_the_odds()) { return at == 0 }
  0 <= at < entries.size
    and not entries[at].trip.beat_the_odds()
    and every older in 0..at { entries[older].trip.beat_the_odds() }
}

// A trip that repeats an earlier one exactly takes its place. When the book is full, the oldest
// ordinary trip makes room, so that those against the odds are kept for longest.
pub fn Logbook.add(edit self, level_title: Str, take trip: Trip, own_web: Int? = none) {
  spec others = (old self).others(level_title, own_web, old trip)
  claim @entries.size > 0 and identical(@entries[@entries.size - 1].trip, trip)
  claim @entries[@entries.size - 1].level_title == level_title
  claim @entries[@entries.size - 1].own_web == own_web
  claim @entries.size <= max(capacity, old @entries.size)

  // The other trips stay as they were and in order, apart from one if the book is full.
  claim {
    kept = @entries[..@entries.size - 1]
    if others.size < capacity {
      identical(kept, others)
    } else {
      any at in 0..others.size {
        is_first_to_go(others, at) and identical(kept, others[..at] + others[at + 1..])
      }
    }
  }

  // An older trip against the odds is never lost while an older ordinary one is there to go.
  claim if others.any(entry => not entry.trip.beat_the_odds()) {
    every entry in others {
      not entry.trip.beat_the_odds() or any kept in @entries { identical(kept, entry) }
    }
  }

  // The table tells its rows apart by their numbers, so no two may ever share one.
  claim if are_numbered_in_order(old @entries) { are_numbered_in_order(@entries) }

  number = (@entries.last()?.number else 0) + 1
  @entries.retain(entry => not entry.is_from(level_title, own_web) or entry.trip != trip)
  if @entries.size >= capacity {
    _ = @entries.remove(@entries.find_where(entry => not entry.trip.beat_the_odds()) else 0)
  }

  @entries.push(Entry { number, level_title, trip, own_web })
}
