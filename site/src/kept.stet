// The games that the browser keeps between visits. Each reef has a key of its own, so that neither
// a damaged game nor another tab's save can cost any other reef its game.
import json
import storage
import ./rules/game { Game }
import ./rules/kept_game { KeptGame }

fn key_of(reef: Int) -> Text {
  // So it's never the logbook's key.
  claim result.starts_with("breakers-game-")

  "breakers-game-{reef}"
}

pub proof fn no_two_reefs_share_a_key(reef: Int, other: Int) {
  claim if reef != other { key_of(reef) != key_of(other) }
}

// It's none if nothing is kept, or what's there can't be read.
pub fn game_on(reef: Int) -> KeptGame? {
  json.try_decode<KeptGame>(try Storage.get(:local, key_of(reef)))
}

data Move { reef: Int, game: KeptGame }

var unsaved: Move? = none

pub fn keep(reef: Int, game: Game) { @unsaved = Move { reef, game: KeptGame(game) } }

// A slot tells the player when a save fails, but can't change its key. So each move is saved by a
// slot of its own, in a view that draws nothing.
pub view Keeper() {
  if @unsaved is some(move) { <SaveMove key={move.reef} move={move}/> }
}

view SaveMove(move: Move) {
  live slot = storage.slot(key_of(move.reef), KeptGame {})

  task save {
    @slot.set(move.game)
    @unsaved = none
  }
}
