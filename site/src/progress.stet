// The results that the browser keeps between visits.
import storage
import ./rules/bests { DrawnBests, NumberedBests }
import ./rules/draft { Draft }
import ./rules/game { Game }
import ./rules/shared_reef { counts_as_win }
import ./rules/swell { Swell }
import ./rules/trial_wins { Readiness, TrialWins }
import ./rules/venue { Venue }

live numbered_bests = storage.slot("breakers-logbook", NumberedBests())
live drawn_bests = storage.slot("breakers-drawn-bests", DrawnBests())
live trial_wins = storage.slot("breakers-draft-wins", TrialWins())

pub fn first_unfinished() -> Int { @numbered_bests.value.first_unfinished() }

pub fn best_at(venue: Venue) -> Size? {
  match venue {
    :numbered(number) => @numbered_bests.value.best_on(number)
    :drawn(shared) => @drawn_bests.value.best_on(shared.draft.design)
    :trial(_) => none
  }
}

pub fn shortest_win(draft: Draft) -> List<Swell>? { @trial_wins.value.shortest(draft.design) }

pub fn readiness(draft: Draft) -> Readiness { @trial_wins.value.readiness(draft) }

pub fn record(venue: Venue, won: Game) {
  proved require won.outcome() == :nesting

  swells = won.swells.size
  match venue {
    :numbered(number) => @numbered_bests.change(it => it.record(number, swells))
    :drawn(shared) => @drawn_bests.change(it => it.record(shared.draft.design, swells))
    :trial(draft) => if counts_as_win(draft.design, won.swells) {
      @trial_wins.change(it => it.record(draft.design, won.swells))
    }
  }
}
