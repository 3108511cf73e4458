// The results that the browser keeps between visits.
import storage
import ./rules/drawn_bests { DrawnBests }
import ./rules/game { Game }
import ./rules/logbook { Logbook }
import ./rules/venue { Venue }

live saved = storage.slot("breakers-logbook", Logbook())
live drawn_bests = storage.slot("breakers-drawn-bests", DrawnBests())

pub live logbook = @saved.value

pub fn best_at(venue: Venue) -> Size? {
  match venue {
    :numbered(number) => @logbook.fewest_swells.get(number)
    :drawn(shared) => @drawn_bests.value.best_on(shared.draft.design)
  }
}

pub fn record(venue: Venue, won: Game) {
  proved require won.outcome() == :nesting

  swells = won.swells.size
  match venue {
    :numbered(number) => @saved.change(it => it.record(number, swells))
    :drawn(shared) => @drawn_bests.change(it => it.record(shared.draft.design, swells))
  }
}
