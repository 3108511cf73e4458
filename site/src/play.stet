// The state of play.
import extra/undo
import ./rules/charts { charts }
import ./rules/game { Game }
import ./rules/island { largest_island }
import ./rules/prospect { Prospect, prospect_of }
import ./rules/swell { Swell }

pub var chart = charts[0]
pub var game = charts[0].new_game()
pub var history = undo.History<Game>.new()

// The swell whose forecast is on the map.
pub var aim = Swell { side: :west, size: :small }

pub live outcome = @game.outcome()
pub live island = largest_island(@game.reef)
pub live prospect: Prospect? = if @outcome == :building { prospect_of(@game, @aim) } else { none }

pub fn aim_at(swell: Swell) { @aim = swell }

pub fn send(swell: Swell) {
  @aim = swell
  before = copy @game
  if @game.send(swell) { @history.record(before) }
}

pub fn take_back() { @history.undo(edit @game) }

pub fn redo() { @history.redo(edit @game) }

// Starting over undoes every swell, so Redo can bring them back.
pub fn start_over() {
  while @history.can_undo() { take_back() }
}
