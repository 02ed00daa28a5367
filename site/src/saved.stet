// What's kept in the browser between visits.
import storage
import ./logbook { Logbook }
import ./records { Records }
import ./trip { Trip }

live records_slot = storage.slot("ants-on-elastic.records", Records {})
live logbook_slot = storage.slot("ants-on-elastic.logbook", Logbook {})

pub live records = @records_slot.value
pub live logbook = @logbook_slot.value

pub fn note_win(level_id: Str, ticks: Int) {
  @records_slot.change(it => it.note_win(level_id, ticks))
}

pub fn log_trip(level_title: Str, trip: Trip) {
  @logbook_slot.change(it => it.add(level_title, trip))
}
