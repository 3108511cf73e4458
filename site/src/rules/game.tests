import ./helpers { played, reef_with }
import ./notation { read_route }

const westerly = Swell { side: :west, size: :small }

test "the terns nest once the island is big enough, and then no more swells are taken" {
  var game = Game(reef_with("2o 1 1o"), 2)
  expect game.outcome() == :building
  expect game.send(westerly)
  expect game.outcome() == :nesting
  expect not game.send(westerly)
  expect game.swells == [westerly]
}

test "a swell that finishes the island but buries coral is no win" {
  game = Game(reef_with("2o 1 1o 5 5 5 5 5 5  2o 3*"), 2).after(westerly)
  expect game.outcome() == :coral_buried
}

test "rubble that flies over coral doesn't harm it" {
  game = Game(reef_with("3o 3* 1"), 1).after(Swell { side: :west, size: :medium })
  expect game.outcome() == :nesting
}

test "rubble that's swept off stays counted through a long game" {
  var game = played(Game(reef_with("5 5 5 5 5 5 5 5 2o  5 5 9oo"), 1), read_route("W1"))
  for _ in 0..100 {
    expect game.send(westerly)
    expect (game.reef.swept_off, game.reef.supply) == (1, 3)
  }
}

expect [3, 4, 5, 6, 7].map(swells => Int(stars_for(swells, 4))) == [3, 3, 2, 2, 1]
