// The results that the browser keeps between visits.
import storage
import ./rules/logbook { Logbook }

live saved = storage.slot("breakers-logbook", Logbook())

pub live logbook = @saved.value

pub fn record(reef: Int, swells: Size) { @saved.change(it => it.record(reef, swells)) }
