// One attempt at a reef: the swells sent so far, and whether the terns have their island.
import ./grid { Place, square_count }
import ./island { is_island, largest_island }
import ./reef { Reef, rubble_after }
import ./swell { Swell }

pub type Outcome = building | nesting | coral_buried

pub type Game {
  pub readonly reef: Reef,
  // How many squares the island needs.
  pub readonly goal: Int,
  pub readonly swells: List<Swell>,
}
  // However long a game goes on, rubble that has left the map stays counted, and none is added.
  claim every method {
    @reef.swept_off >= old @reef.swept_off
      and @reef.supply == old @reef.supply
      and rubble_on_map(@reef) + @reef.swept_off == old @reef.supply
  }

  // Nor do the goal, the floor or the coral ever change.
  claim every method {
    @goal == old @goal and every place in 0..square_count {
      @reef.squares[place].floor == old @reef.squares[place].floor
        and @reef.squares[place].has_coral == old @reef.squares[place].has_coral
    }
  }

spec fn rubble_on_map(reef: Reef) -> Int { reef.squares.sum(square => square.rubble) }

pub fn Game.new(take reef: Reef, goal: Int) -> Game {
  claim result.reef == reef and result.goal == goal and result.swells.is_empty()

  Game { reef, goal, swells: [] }
}

pub fn Game.outcome(self) -> Outcome {
  claim (result == :coral_buried)
    == any square in @reef.squares { square.has_coral and square.rubble > 0 }
  claim if result == :nesting {
    is_island(@reef, largest_island(@reef)) and largest_island(@reef).size >= @goal
  }

  claim if result == :building { largest_island(@reef).size < @goal }

  // No win is missed: while the game goes on, no island anywhere on the map is big enough.
  claim if result == :building {
    every places: List<Place> {
      if is_island(@reef, places) { places.size < @goal }
    }
  }

  if @reef.buried_coral() > 0 { return :coral_buried }
  if largest_island(@reef).size >= @goal { :nesting } else { :building }
}

// Returns false if the game is over. So buried coral can't be dug out again by a later swell.
pub fn Game.send(edit self, swell: Swell) -> ignorable Bool {
  claim result == (old @outcome() == :building)
  claim if result {
    @swells == old @swells + [swell] and @goal == old @goal
  } else {
    identical(self, old self)
  }

  claim if result {
    every place in 0..square_count {
      @reef.squares[place].rubble == rubble_after(old @reef.squares, swell, place)
    }
  }

  if @outcome() != :building { return false }
  @reef.receive(swell)
  @swells.push(swell)
  true
}

pub fn Game.after(self, swell: Swell) -> Game {
  var next = self
  next.send(swell)
  next
}

// The game that the first `count` swells give.
pub spec fn game_after(start: Game, swells: [Swell], count: Int) -> Game {
  require 0 <= count <= swells.size

  if count == 0 {
    start
  } else {
    game_after(start, swells, count - 1).after(swells[count - 1])
  }
}

pub type Stars = Int where 1 <= it <= 3

// How many swells over par still earn two stars.
pub const leeway = 2

pub fn stars_for(swells: Size, par: Size) -> Stars {
  claim (result == 3) == (swells <= par)
  claim (result == 1) == (swells - par > 2)

  if swells <= par { 3 } else if swells <= par + leeway { 2 } else { 1 }
}

pub proof fn fewer_swells_never_score_worse(fewer: Size, more: Size, par: Size) {
  claim if fewer <= more { stars_for(fewer, par) >= stars_for(more, par) }
}
