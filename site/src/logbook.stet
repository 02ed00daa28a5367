// The trips that have ended, oldest first.
import json { Json }
import ./trip { Trip }

pub const capacity = 60

pub data Entry { number: Int, level_title: Text, trip: Trip }

pub data Logbook { entries: List<Entry> = [] }
pub Logbook is Json

// The entries that a new trip doesn't repeat.
spec fn Logbook.others(self, level_title: Str, trip: Trip) -> [Entry] {
  @entries.filter(entry => not (entry.level_title == level_title and entry.trip == trip))
}

spec fn are_numbered_in_order(entries: [Entry]) -> Bool {
  every later in 0..entries.size {
    every earlier in 0..later { entries[earlier].number < entries[later].number }
  }
}

// Whether this is the oldest ordinary trip, or the oldest of all if none is ordinary.
spec fn is_first_to_go(entries: [Entry], at: Int) -> Bool {
  if entries.all(entry => entry.trip.beat_the_odds()) { return at == 0 }
  0 <= at < entries.size
    and not entries[at].trip.beat_the_odds()
    and every older in 0..at { entries[older].trip.beat_the_odds() }
}

// A trip that repeats an earlier one exactly takes its place. When the book is full, the oldest
// ordinary trip makes room, so that those against the odds are kept for longest.
pub fn Logbook.add(edit self, level_title: Str, take trip: Trip) {
  spec others = (old self).others(level_title, old trip)
  claim @entries.size > 0 and identical(@entries[@entries.size - 1].trip, trip)
  claim @entries[@entries.size - 1].level_title == level_title
  claim @entries.size <= max(capacity, old @entries.size)

  // The other trips stay as they were and in order, apart from one if the book is full.
  claim {
    kept = @entries[..@entries.size - 1]
    if others.size < capacity {
      identical(kept, others)
    } else {
      any at in 0..others.size {
        is_first_to_go(others, at) and identical(kept, others[..at] + others[at + 1..])
      }
    }
  }

  // An older trip against the odds is never lost while an older ordinary one is there to go.
  claim if others.any(entry => not entry.trip.beat_the_odds()) {
    every entry in others {
      not entry.trip.beat_the_odds() or any kept in @entries { identical(kept, entry) }
    }
  }

  // The table tells its rows apart by their numbers, so no two may ever share one.
  claim if are_numbered_in_order(old @entries) { are_numbered_in_order(@entries) }

  number = (@entries.last()?.number else 0) + 1
  @entries.retain(entry => entry.level_title != level_title or entry.trip != trip)
  if @entries.size >= capacity {
    _ = @entries.remove(@entries.find_where(entry => not entry.trip.beat_the_odds()) else 0)
  }

  @entries.push(Entry { number, level_title, trip })
}
