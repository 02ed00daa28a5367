// The trips that have ended, oldest first.
import json { Json }
import ./trip { Trip }

pub const capacity = 60

pub data Entry { number: Int, level_title: Text, trip: Trip }

pub data Logbook { entries: List<Entry> = [] }
pub Logbook is Json

// A trip that repeats an earlier one exactly takes its place. When the book is full, the oldest
// ordinary trip makes room, so that those against the odds are kept for longest.
pub fn Logbook.add(edit self, level_title: Str, take trip: Trip) {
  claim @entries.size > 0 and identical(@entries[@entries.size - 1].trip, trip)
  claim @entries.size <= max(capacity, old @entries.size)

  number = (@entries.last()?.number else 0) + 1
  @entries.retain(entry => entry.level_title != level_title or entry.trip != trip)
  if @entries.size >= capacity {
    _ = @entries.remove(@entries.find_where(entry => not entry.trip.beat_the_odds()) else 0)
  }

  @entries.push(Entry { number, level_title, trip })
}
