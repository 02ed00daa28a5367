// What's kept in the browser between visits.
import storage
import ./records { Records }

live records_slot = storage.slot("ants-on-elastic.records", Records {})

pub live records = @records_slot.value

pub fn note_win(level_id: Str, ticks: Int) {
  @records_slot.change(it => it.note_win(level_id, ticks))
}
