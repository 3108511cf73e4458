// Reads reefs and routes as they're written in the source.
import ./grid { Side }
import ./reef { Floor, Reef, Square }
import ./swell { Strength, Swell }

// Each word is a square: the depth of its floor, and then an `o` for each unit of rubble on it, or
// a `*` for living coral. So `3oo` is a meter deep.
pub fn read_reef(drawing: Str) -> Reef { Reef(drawing.words().list().map(read_square)) }

fn read_square(word: Str) -> Square {
  floor = Floor.of(Int(word[0]) - '0') else panic("a square has to begin with its floor")
  Square { floor, rubble: word.bytes.count(mark => mark == 'o'), has_coral: word.has('*') }
}

// Each word is a swell: the side that it comes from, and its size from 1 to 3, as in `W2`.
pub fn read_route(route: Str) -> List<Swell> { route.words().list().map(read_swell) }

fn read_swell(word: Str) -> Swell {
  side = "NESW".bytes.find(word[0]) else panic("a swell has to begin with its side")
  Swell { side: Side.all[side], size: Strength.all[Int(word[1]) - '1'] }
}

expect read_swell("W2") == Swell { side: :west, size: :medium }
expect read_square("3oo") == Square { floor: 3, rubble: 2 }
expect read_square("2*") == Square { floor: 2, has_coral: true }
