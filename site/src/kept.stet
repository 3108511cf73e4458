// The games that the browser keeps between visits. Each reef has a key of its own, so that neither
// a damaged game nor another tab's save can cost any other reef its game.
import json
import storage
import ./rules/game { Game }
import ./rules/kept_game { KeptGame }
import ./rules/venue { Venue }

// A trial isn't kept.
fn key_of(venue: Venue) -> Text? {
  claim (result is none) == (venue is :trial(_))

  // So it's never the key of the bests.
  claim if result is some(text) { text.starts_with("breakers-game-") }

  match venue {
    :numbered(number) => "breakers-game-{number}"
    :drawn(shared) => "breakers-game-drawn-{shared.draft.design.id()}"
    :trial(_) => none
  }
}

pub proof fn no_two_reefs_share_a_key(venue: Venue, other: Venue) {
  require venue is not :trial(_)
  claim (key_of(venue) == key_of(other)) == venue.is_same_reef(other)
}

// It's none if nothing is kept, or what's there can't be read.
pub fn game_on(venue: Venue) -> KeptGame? {
  json.try_decode<KeptGame>(try Storage.get(:local, try key_of(venue)))
}

data Move { storage_key: Text, game: KeptGame }

var unsaved: Move? = none

pub fn keep(venue: Venue, game: Game) {
  storage_key = key_of(venue) else return
  @unsaved = Move { storage_key, game: KeptGame(game) }
}

// A slot tells the player when a save fails, but can't change its key. So each move is saved by a
// slot of its own, in a view that draws nothing.
pub view Keeper() {
  if @unsaved is some(move) { <SaveMove key={move.storage_key} move={move}/> }
}

view SaveMove(move: Move) {
  live slot = storage.slot(move.storage_key, KeptGame {})

  task save {
    @slot.set(move.game)
    @unsaved = none
  }
}
