// The browser's list of drawn reefs. Their bests and games are kept elsewhere, and outlast it.
import storage
import ./rules/drawn_list { DrawnList }
import ./rules/shared_reef { SharedReef }

live saved = storage.slot("breakers-drawn-list", DrawnList())

pub live listings = @saved.value.listings

pub fn put_first(shared: SharedReef) { @saved.change(it => it.put_first(shared)) }

pub fn remove(id: Str) { @saved.change(it => it.remove(id)) }
