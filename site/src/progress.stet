// The results that the browser keeps between visits.
import storage
import ./rules/game { Game }
import ./rules/logbook { Logbook }

live saved = storage.slot("breakers-logbook", Logbook())

pub live logbook = @saved.value

pub fn record(reef: Int, won: Game) {
  proved require won.outcome() == :nesting

  swells = won.swells.size
  @saved.change(it => it.record(reef, swells))
}
