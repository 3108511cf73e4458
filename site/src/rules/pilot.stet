// Looks ahead for a way to build the island, and turns that into a hint.
import ./game { Game }
import ./island { largest_island }
import ./swell { Swell, every_swell }

// How many of the most promising games are followed after each swell. The uncharted reefs get their
// goals from this search, so a change to it, or to `promise_of`, changes reefs that people have
// shared.
const beam_width = 80

// How many swells ahead a hint looks.
const hint_depth = 6

data Lead { game: Game, promise: Int }

// The game with the largest island that a beam search finds within `depth` more swells, by the
// shortest way that it finds. It stops early if the terns nest.
pub fn explore(start: Game, depth: Int) -> Game {
  var best = start, best_size = largest_island(start.reef).size
  var leads: List<Lead> = [Lead { game: start, promise: 0 }], seen = Set<Text>()
  for _ in 0..depth {
    var next_leads = List<Lead>()
    for lead in leads {
      for swell in every_swell {
        game = lead.game.after(swell)
        key = fingerprint(game)
        if game.reef.buried_coral() > 0 or seen.has(key) { continue }
        seen.add(key)
        size = largest_island(game.reef).size
        if size >= game.goal { return game }
        if size > best_size { (best, best_size) = (game, size) }
        next_leads.push(Lead { promise: promise_of(game, size), game })
      }
    }

    next_leads.sort_by(lead => -lead.promise)
    next_leads.truncate(beam_width)
    leads = next_leads
  }

  best
}

fn fingerprint(game: Game) -> Text {
  var text = ""
  for place, square in game.reef.squares {
    if square.rubble > 0 { text.add("{place}:{square.rubble} ") }
  }

  text
}

// Land counts most, and after that, rubble that lies on shallow ground and isn't piled above it.
fn promise_of(game: Game, island_size: Int) -> Int {
  6 * island_size
    + game.reef.squares.sum(square => min(square.rubble, square.floor) * (5 - square.floor))
}

// A route lists every swell from the start of the game, including those already sent.
pub type Advice = follow(route: List<Swell>) | go_back(swells: Int)

// `charted` is the chart's route. `last` is that of the last hint, which is kept to if the player
// has followed it, since a fresh search from each step might wander for ever.
pub fn advise(game: Game, charted: [Swell], last: [Swell]) -> Advice {
  sent = game.swells
  for route in [charted, last] {
    if route.size > sent.size and shared_length(route, sent) == sent.size { return :follow(route) }
  }

  found = explore(game, hint_depth)
  if found.outcome() == :nesting { return :follow(found.swells) }
  :go_back(sent.size - shared_length(charted, sent))
}

fn shared_length(a: [Swell], b: [Swell]) -> Int {
  var length = 0
  while length < min(a.size, b.size) and a[length] == b[length] { length += 1 }
  length
}
