// The map and the goal of a drawn reef, which are what make it the reef that it is.
import codec
import json { Json }
import ./game { Game }
import ./grid { Place, square_count }
import ./reef { Floor, Reef, Square }

pub const deepest_floor = 5

pub type DrawnFloor = Int where 1 <= it <= deepest_floor
pub type Goal = Int where 1 <= it <= square_count

pub type Design { pub readonly squares: List<Square>, pub goal: Goal }
  claim @squares.size == square_count
  // No square starts dry, or with rubble on coral.
  claim every square in @squares {
    square.rubble < square.floor <= 5 and not (square.has_coral and square.rubble > 0)
  }

pub Design is Json

pub fn Design.new() -> Design {
  Design { squares: List.filled(square_count, Square { floor: deepest_floor }), goal: 3 }
}

// It's none if the map or the goal breaks a limit.
pub fn Design.checked(squares: [Square], goal: Int) -> Design? {
  claim if result is some(design) { design.squares == squares and design.goal == goal }
  claim every design: Design {
    if design.squares == squares and design.goal == goal { result == design }
  }

  if squares.size != square_count { return none }
  if squares.any(it => it.floor > deepest_floor or flaw_in(it) is not none) { return none }
  Design { squares, goal: try Goal.of(goal) }
}

pub fn Design.new_game(self) -> Game { Game(Reef(@squares), @goal) }

// What's saved about a drawn reef is filed under this. It spells the design out, since two designs
// could be made to share a short hash.
pub fn Design.id(self) -> Text { codec.hex(@squares.map(pack_square) + [u8(@goal)]) }

pub proof fn no_two_designs_share_an_id(design: Design, other: Design) {
  claim (design.id() == other.id()) == (design == other)
}

// The byte's three decimal digits are the coral, the rubble and the floor.
pub fn pack_square(square: Square) -> u8 {
  u8((if square.has_coral { 100 } else { 0 }) + 10 * square.rubble + square.floor)
}

pub fn unpack_square(byte: u8) -> Square? {
  if byte >= 200 { return none }
  Square { floor: try Floor.of(byte % 10), rubble: byte / 10 % 10, has_coral: byte >= 100 }
}

// Why a reef can't start with a square.
pub type Flaw = dry | rubble_on_coral

pub data Refusal { place: Place, flaw: Flaw }

fn flaw_in(square: Square) -> Flaw? {
  if square.has_buried_coral() { return :rubble_on_coral }
  if square.is_dry() { :dry } else { none }
}

pub type Tool = floor(DrawnFloor) | add_rubble | remove_rubble | add_coral | remove_coral

fn Tool.used_on(self, square: Square) -> Square {
  match self {
    :floor(floor) => Square { ..square, floor }
    :add_rubble => Square { ..square, rubble: square.rubble + 1 }
    :remove_rubble => Square { ..square, rubble: max(square.rubble - 1, 0) }
    :add_coral => Square { ..square, has_coral: true }
    :remove_coral => Square { ..square, has_coral: false }
  }
}

// If the edit is refused, it returns the flaw that the square would have had.
pub fn Design.apply(edit self, tool: Tool, place: Place) -> Flaw? {
  spec wanted = tool.used_on(old @squares[place])
  claim (result == :rubble_on_coral) == (wanted.has_coral and wanted.rubble > 0)
  claim (result == :dry) == (wanted.rubble >= wanted.floor and not wanted.has_coral)
  claim if result is none { @squares[place] == wanted } else { identical(self, old self) }

  // No edit reaches beyond its own square.
  claim @goal == old @goal and every other in 0..square_count {
    if other != place { @squares[other] == old @squares[other] }
  }

  square = tool.used_on(@squares[place])
  flaw = flaw_in(square)
  if flaw is none { @squares[place] = square }
  flaw
}
