import ./helpers { draft_of, shared, steps, steps_with_par }
import ./notation { read_route }
import ./reef { Square }

fn parcel_of_steps(route: Str = "W1 W1", first_square: u8 = 5) -> Parcel {
  var squares = steps().design.squares.map(pack_square)
  squares[0] = first_square
  Parcel { name: "Steps", goal: 2, squares, swells: read_route(route).map(pack_swell) }
}

// Each has a good checksum, and differs from the code of Steps in just one way.
pub fn forged_codes() -> List<Text> {
  honest = parcel_of_steps()
  [
    parcel_of_steps(route: ""),
    parcel_of_steps(route: "W1"),
    parcel_of_steps(route: "W3"),
    parcel_of_steps(route: "W2 W1"),
    parcel_of_steps(route: "E1 ".repeat(30) + "W2"),
    parcel_of_steps(first_square: 0),
    parcel_of_steps(first_square: 205),
    parcel_of_steps(first_square: pack_square(Square { floor: 6 })),
    parcel_of_steps(first_square: pack_square(Square { floor: 5, rubble: 5 })),
    parcel_of_steps(first_square: pack_square(Square { floor: 5, rubble: 1, has_coral: true })),
    Parcel { ..honest, goal: 0 },
    Parcel { ..honest, goal: 64 },
    Parcel { ..honest, name: "" },
    Parcel { ..honest, name: " Steps" },
    Parcel { ..honest, name: "s".repeat(31) },
    Parcel { ..honest, squares: honest.squares[..62] },
    Parcel { ..honest, squares: honest.squares + [5] },
    Parcel { ..honest, squares: honest.squares + [0] },
    Parcel { ..honest, swells: honest.swells + [12] },
    Parcel { ..honest, par: -1 },
    Parcel { ..honest, par: 0 },
    Parcel { ..honest, par: 31 },
    // Its win takes two swells.
    Parcel { ..honest, par: 1 },
  ].map(seal)
}

test "a forged code is refused" {
  expect read_code(seal(parcel_of_steps())) == shared(steps(), "W1 W1")
  expect read_code(seal(Parcel { ..parcel_of_steps(), par: 2 }))
    == shared(steps_with_par(2), "W1 W1")
  for code in forged_codes() { expect read_code(code) is none }
}

test "a code that's cut short anywhere, or has any one character changed, is refused" {
  code = code_of(shared(each(steps(), steps_with_par(4)), "W1 W1"))
  for at in 0..code.size {
    expect read_code(code[..at]) is none
    other = if code[at] == '1' { "2" } else { "1" }
    expect read_code("{code[..at]}{other}{code[at + 1..]}") is none
  }
}

test "a code gives back the reef that was shared, at each of the limits" {
  reef = each(
    shared(steps(name: "Île <b>&#%?+ 🐢"), "W2"),
    shared(steps(name: "🐢".repeat(30)), "E1 ".repeat(29) + "W2"),
    shared(draft_of("x", 7, "5oooo ".repeat(63)), "W1"),
    shared(steps_with_par(1), "W2"),
    shared(steps_with_par(30), "W2"),
    shared(steps_with_par(30), "E1 ".repeat(29) + "W2"),
  )
  expect read_code(code_of(reef)) == reef
}

test "a code that has been published still gives its reef" {
  code = "hPEG3zAZfiPkWD8FBQUFBQUFBQUFBQUFBQUFBQUFBQwCAQUFBQUFBQwCAWkFBQUFBQUFBQUFBQUFBQUFBQUFBQUFBQUFBQUFBQVFU3RlcHMCQwMJCQ.3887003688"
  expect read_code(code) == shared(steps(), "E1 W1 W1")
}

test "a code with a chosen par that has been published still gives its reef" {
  code = "hfEG3zA-bRl-I-RYPwUFBQUFBQUFBQUFBQUFBQUFBQUFDAIBBQUFBQUFDAIBaQUFBQUFBQUFBQUFBQUFBQUFBQUFBQUFBQUFBQUFBUVTdGVwcwQCQgkJ.2293355448"
  expect read_code(code) == shared(steps_with_par(4), "W1 W1")
}
