import ./game { Game }
import ./grid { Place, square_count }
import ./notation { read_reef }
import ./reef { Reef, Square }
import ./swell { Swell }

// A reef in deep water, of which only the top rows are given.
pub fn reef_with(top_rows: Str) -> Reef {
  read_reef(top_rows + " 5".repeat(square_count - top_rows.words().list().size))
}

pub type Few = Int where 0 <= it <= 4

// One square of a generated reef.
pub data Patch { place: Place, deepening: Few, rubble: Few }

pub fn reef_of(patches: [Patch]) -> Reef {
  var squares = List.filled(square_count, Square { floor: 5 })
  for patch in patches {
    squares[patch.place] = Square { floor: 1 + patch.deepening, rubble: patch.rubble }
  }

  Reef(squares)
}

pub fn played(start: Game, route: [Swell]) -> Game {
  var game = start
  for swell in route { expect game.send(swell) }
  game
}
