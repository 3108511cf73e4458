import ./game { Game }
import ./helpers { played }
import ./swell { every_swell }

test "each chart's route builds its island" {
  chart = charts[each(0..12)]
  expect played(chart.new_game(), chart.route).outcome() == :nesting
}

// Tries every run of up to this many swells, leaving out those that reach a reef it has seen.
fn can_finish_within(start: Game, swells: Int) -> Bool {
  var games: List<Game> = [start], seen = Set<List<u8>>()
  for sent in 1..=swells {
    var next_games = List<Game>()
    for game in games {
      for swell in every_swell {
        next = game.after(swell)
        outcome = next.outcome()
        if outcome == :nesting { return true }
        if outcome == :coral_buried or sent == swells { continue }
        heaps = next.reef.squares.map(square => u8(square.rubble))
        if seen.has(heaps) { continue }
        seen.add(heaps)
        next_games.push(next)
      }
    }

    games = next_games
  }

  false
}

test "no chart can be finished in fewer swells than its par" {
  set_time_limit(120s)
  chart = charts[each(0..12)]
  expect not can_finish_within(chart.new_game(), chart.par() - 1)
}

test "that search does find a finish when there is one" {
  expect can_finish_within(charts[4].new_game(), 3)
}

expect charts.size == 12
