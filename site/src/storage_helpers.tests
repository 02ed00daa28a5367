// What the page keeps in the browser, for the tests that read it back or set it up.
import json
import test_tabs { BrowserTab }
import ./logbook { Logbook }
import ./own_web { OwnWeb }
import ./shelf { Shelf }

// Players' saves are under these keys. They aren't taken from saved.stet, so that tests fail if one
// changes there.
pub const records_key = "ants-on-elastic.records"
pub const logbook_key = "ants-on-elastic.logbook"
pub const webs_key = "ants-on-elastic.webs"

pub fn saved_text(tab: BrowserTab, key: Str) -> Text {
  tab.stored(:local, key) else panic("nothing is saved under that key")
}

pub fn saved_logbook(tab: BrowserTab) -> Logbook {
  json.decode<Logbook>(saved_text(tab, logbook_key))
}

// The oldest of My webs.
pub fn saved_web(tab: BrowserTab) -> OwnWeb {
  json.decode<Shelf>(saved_text(tab, webs_key)).webs.values()[0]
}

// The page hears these two as it would another tab's save.
pub fn store_logbook(tab: BrowserTab, book: Logbook) {
  tab.store(:local, logbook_key, json.encode(book))
}

pub fn store_webs(tab: BrowserTab, webs: [OwnWeb]) {
  var kept = Shelf()
  for made in webs { _ = kept.add(made) }
  tab.store(:local, webs_key, json.encode(kept))
}
