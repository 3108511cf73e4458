import ./charts { charts }
import ./helpers { played }
import ./notation { read_route }

fn resumed_on(number: Int, route: Str) -> Resumed? {
  KeptGame { swells: read_route(route) }.resume(charts[number - 1].new_game())
}

test "a game comes back with each position that led to it" {
  start = charts[11].new_game()
  expect resumed_on(12, "N3 E2") == Resumed {
    game: played(start, read_route("N3 E2")),
    earlier: [start, played(start, read_route("N3"))],
  }
}

test "a game that buried coral comes back, even if its island is big enough" {
  expect resumed_on(3, "W3 E1")?.game.outcome() == :coral_buried
}

test "a game that ends in a win, or goes on after it's over, is ignored" {
  (number, route) = each((1, "W2"), (1, "W2 W1"), (12, "W1 N3"))
  expect resumed_on(number, route) is none
}

test "any game but a won one comes back as it was" (swells: List<Swell>) {
  start = charts[each(0, 4)].new_game()
  var game = copy start
  for swell in swells { game.send(swell) }
  kept = json.decode<KeptGame>(json.encode(KeptGame(game)))
  expect kept.resume(start)?.game == if game.outcome() == :nesting { start } else { game }
}
