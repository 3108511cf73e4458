import ./design { Design }
import ./draft { Draft, Name, Par }
import ./game { Game }
import ./grid { Place, place_at, square_count }
import ./notation { read_reef, read_route }
import ./reef { Reef, Square }
import ./shared_reef { SharedReef }
import ./swell { Swell }

// A reef in deep water, of which only the top rows are given.
pub fn reef_with(top_rows: Str) -> Reef {
  read_reef(top_rows + " 5".repeat(square_count - top_rows.words().list().size))
}

pub type Few = Int where 0 <= it <= 4

// One square of a generated reef.
pub data Patch { place: Place, deepening: Few, rubble: Few }

pub fn reef_of(patches: [Patch]) -> Reef {
  var squares = List.filled(square_count, Square { floor: 5 })
  for patch in patches {
    squares[patch.place] = Square { floor: 1 + patch.deepening, rubble: patch.rubble }
  }

  Reef(squares)
}

pub fn played(start: Game, route: [Swell]) -> Game {
  var game = start
  for swell in route { expect game.send(swell) }
  game
}

// The square with a name such as C3.
pub fn at(name: Str) -> Place { place_at(Int(name[0]) - 'A', Int(name[1]) - '1') }

pub fn draft_of(name: Str, goal: Int, top_rows: Str) -> Draft {
  Draft {
    name: Name.of(name) else panic("the name breaks a limit"),
    design: Design.checked(reef_with(top_rows).squares, goal) else panic("the map breaks a limit"),
  }
}

// W2 or W1 W1 wins it, W3 buries its coral, and E1 moves nothing.
pub fn steps(name: Str = "Steps") -> Draft {
  draft_of(name, 2, """
    5  5  5   5  5  5   5  5  5
    5  5  5   5  5  5   5  5  5
    5  5  2o  2  1  5   5  5  5
    5  5  2o  2  1  5*  5  5  5
    """)
}

pub fn steps_with_par(par: Par?) -> Draft { Draft { ..steps(), par } }

pub fn shared(draft: Draft, route: Str) -> SharedReef {
  SharedReef.checked(draft, read_route(route)) else panic("that isn't a win")
}
