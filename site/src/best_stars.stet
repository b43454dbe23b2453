// The best stars of each night, which the browser keeps.
import storage
import ./rules/logbook { Logbook }
import ./rules/nights { nights }
import ./rules/station { Stars, Win }

live saved = storage.slot("logbook", Logbook())

pub fn on_night(night: Int) -> Stars { @saved.value.stars(night) }

pub fn next_night() -> Int { @saved.value.next_night(nights.size) }

pub fn save(win: Win) { @saved.change(it => it.record(win)) }
