// Reads a reef from a drawing in the source.
import ./reef { Floor, Reef, Square }

// Each word is a square: the depth of its floor, and then an `o` for each unit of rubble on it, or
// a `*` for living coral. So `3oo` is a meter deep.
pub fn read_reef(drawing: Str) -> Reef { Reef(drawing.words().list().map(read_square)) }

fn read_square(word: Str) -> Square {
  floor = Floor.of(Int(word[0]) - '0') else panic("a square has to begin with its floor")
  Square { floor, rubble: word.bytes.count(mark => mark == 'o'), has_coral: word.has('*') }
}

expect read_square("3oo") == Square { floor: 3, rubble: 2 }
expect read_square("2*") == Square { floor: 2, has_coral: true }
