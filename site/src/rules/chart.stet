// A reef as it's put to the player, whether it's numbered, drawn or on trial.
import ./game { Game }
import ./reef { Reef }
import ./swell { Swell }

// `route` is the shortest way that's known to build the island. Only a drawn reef can have a
// `chosen_par`.
pub data Chart {
  name: Text,
  note: Text,
  reef: Reef,
  goal: Int,
  route: List<Swell>,
  chosen_par: Size? = none,
}

pub fn Chart.par(self) -> Size { @chosen_par else @route.size }

pub fn Chart.new_game(self) -> Game {
  claim result.reef == @reef and result.goal == @goal and result.swells.is_empty()

  Game(@reef, @goal)
}
