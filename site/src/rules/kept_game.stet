// What's kept of a game between visits, and the game that comes back from it.
import json { Json }
import ./game { Game, game_after }
import ./swell { Swell }

// Only the swells are kept, so nothing can come back that the rules wouldn't give.
pub data KeptGame { swells: List<Swell> = [] }

pub KeptGame is Json

pub fn KeptGame.new(game: Game) -> KeptGame {
  claim if game.outcome() == :nesting {
    result.swells.is_empty()
  } else {
    result.swells == game.swells
  }

  if game.outcome() == :nesting { KeptGame {} } else { KeptGame { swells: game.swells } }
}

// No swell comes after the game is over, and it doesn't end in a win.
spec fn can_come_back(start: Game, swells: [Swell]) -> Bool {
  game_after(start, swells, swells.size).outcome() != :nesting
    and every count in 0..swells.size { game_after(start, swells, count).outcome() == :building }
}

// `earlier` has the game as it was before each swell, for Undo to step back through.
pub data Resumed { game: Game, earlier: List<Game> }

// It's none if the game is to be ignored.
pub fn KeptGame.resume(self, start: Game) -> Resumed? {
  claim (result is not none) == can_come_back(start, @swells)
  claim if result is some(resumed) {
    resumed.game == game_after(start, @swells, @swells.size)
      and resumed.earlier.size == @swells.size
      and every count in 0..@swells.size {
        resumed.earlier[count] == game_after(start, @swells, count)
      }
  }

  // Whatever is kept, it brings back no win, and no swell goes uncounted.
  claim if result is some(resumed) {
    resumed.game.outcome() != :nesting and resumed.game.swells == start.swells + @swells
  }

  var game = start, earlier = List<Game>()
  for swell in @swells {
    earlier.push(game)
    if not game.send(swell) { return none }
  }

  if game.outcome() == :nesting { none } else { Resumed { game, earlier } }
}
