// What's kept in the browser between visits.
import storage
import ./design { Design }
import ./logbook { Logbook }
import ./own_web { OwnWeb }
import ./records { Records }
import ./replay { Win }
import ./shelf { Shelf }
import ./trip { Trip }

live records_slot = storage.slot("ants-on-elastic.records", Records {})
live logbook_slot = storage.slot("ants-on-elastic.logbook", Logbook {})
live shelf_slot = storage.slot("ants-on-elastic.webs", Shelf())

pub live records = @records_slot.value
pub live logbook = @logbook_slot.value
pub live shelf = @shelf_slot.value

pub fn note_win(level_id: Str, ticks: Int) {
  @records_slot.change(it => it.note_win(level_id, ticks))
}

pub fn log_trip(level_title: Str, trip: Trip, own_web: Int?) {
  @logbook_slot.change(it => it.add(level_title, trip, own_web: own_web))
}

pub fn add_web(added: OwnWeb) -> Int { @shelf_slot.change(it => it.add(added)) }

pub fn receive_web(sent: OwnWeb) -> Int { @shelf_slot.change(it => it.receive(sent)) }

pub fn revise_web(id: Int, version: OwnWeb) { @shelf_slot.change(it => it.revise(id, version)) }

pub fn note_own_win(id: Int, played: Design, won: Win) {
  @shelf_slot.change(it => it.note_win(id, played, won))
}

pub fn delete_web(id: Int) { @shelf_slot.change(it => it.delete(id)) }
