import ./charts { charts }
import ./helpers { played, reef_with }
import ./notation { read_route }

test "on the charted route, the advice is to keep to it" {
  chart = charts[11]
  expect advise(played(chart.new_game(), chart.route[..2]), chart.route, []) == :follow(chart.route)
}

test "off the route, the pilot finds another" {
  chart = charts[0]
  expect advise(played(chart.new_game(), read_route("W1")), chart.route, [])
    == :follow(read_route("W1 W1"))
}

test "when the rubble is gone, the advice is to go back to where the player left the route" {
  expect advise(
    played(Game(reef_with("2o 2 1"), 1), read_route("W1 S1 E3")),
    read_route("W1 W1"),
    [],
  ) == :go_back(2)
}

type ChartIndex = Int where 0 <= it < 12

test "after any blunders, doing as the hints say builds the island" (
  index: ChartIndex,
  first: Swell,
  second: Swell,
) {
  set_time_limit(120s)
  chart = charts[index]
  var game = chart.new_game(), last = List<Swell>()
  for blunder in [first, second] {
    if game.after(blunder).outcome() == :building { game.send(blunder) }
  }

  for _ in 0..7 {
    if game.outcome() != :building { break }
    match advise(game, chart.route, last) {
      :follow(route) => {
        game.send(route[game.swells.size])
        last = route
      }
      :go_back(swells) => game = played(chart.new_game(), game.swells[..game.swells.size - swells])
    }
  }

  expect game.outcome() == :nesting
}
