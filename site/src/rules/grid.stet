// The map's squares, and the lanes in which a swell crosses them.

pub const columns = 9
pub const rows = 7
pub const square_count = columns * rows

// A square's number, counted along each row from the northwest corner.
pub type Place = Int where 0 <= it < square_count

pub fn place_at(column: Int, row: Int) -> Place {
  require 0 <= column < columns and 0 <= row < rows
  claim column_of(result) == column and row_of(result) == row

  row * columns + column
}

pub fn column_of(place: Place) -> Int { place % columns }

pub fn row_of(place: Place) -> Int { place / columns }

// The side of the map that a swell comes from. `across` and `down` are the way that it travels.
pub table Side | across: Int | down: Int | lane_count: Int | lane_length: Int {
  north        | 0           | 1         | columns         | rows
  east         | -1          | 0         | rows            | columns
  south        | 0           | -1        | columns         | rows
  west         | 1           | 0         | rows            | columns
}

// The column or the row in which a swell from this side reaches a square.
pub fn Side.lane_of(self, place: Place) -> Int {
  match self {
    :north | :south => column_of(place)
    :east | :west => row_of(place)
  }
}

// How many squares a swell from this side crosses before it reaches this one.
pub fn Side.step_of(self, place: Place) -> Int {
  match self {
    :north => row_of(place)
    :east => columns - 1 - column_of(place)
    :south => rows - 1 - row_of(place)
    :west => column_of(place)
  }
}

// The square that is `step` squares along a lane.
pub fn Side.place(self, lane: Int, step: Int) -> Place {
  require 0 <= lane < @lane_count and 0 <= step < @lane_length
  claim @lane_of(result) == lane and @step_of(result) == step

  match self {
    :north => place_at(lane, step)
    :east => place_at(columns - 1 - step, lane)
    :south => place_at(lane, rows - 1 - step)
    :west => place_at(step, lane)
  }
}

// The lanes from any side cover the whole map.
pub proof fn lanes_cover_the_map(side: Side, place: Place) {
  claim 0 <= side.lane_of(place) < side.lane_count and 0 <= side.step_of(place) < side.lane_length
  claim side.place(side.lane_of(place), side.step_of(place)) == place
}

// Each step along a lane is one square in the direction that the swell travels.
pub proof fn lanes_run_straight(side: Side, lane: Int, step: Int) {
  require 0 <= lane < side.lane_count and 0 < step < side.lane_length
  claim column_of(side.place(lane, step)) == column_of(side.place(lane, step - 1)) + side.across
  claim row_of(side.place(lane, step)) == row_of(side.place(lane, step - 1)) + side.down
}

// A swell starts at the edge that it's named for, and crosses the whole map.
pub proof fn lanes_start_at_their_side(place: Place) {
  claim (Side.north.step_of(place) == 0) == (place < columns)
  claim (Side.south.step_of(place) == 0) == (place >= square_count - columns)
  claim (Side.west.step_of(place) == 0) == (place % columns == 0)
  claim (Side.east.step_of(place) == 0) == ((place + 1) % columns == 0)
  claim every side: Side { side.lane_count * side.lane_length == square_count }
}

// The squares that share an edge with this one.
pub fn neighbors(place: Place) -> List<Place> {
  claim every other in 0..square_count { result.has(other) == share_an_edge(place, other) }

  var found = List<Place>()
  if row_of(place) > 0 { found.push(place - columns) }
  if row_of(place) < rows - 1 { found.push(place + columns) }
  if column_of(place) > 0 { found.push(place - 1) }
  if column_of(place) < columns - 1 { found.push(place + 1) }
  found
}

pub spec fn share_an_edge(a: Place, b: Place) -> Bool {
  (column_of(a) - column_of(b)).abs() + (row_of(a) - row_of(b)).abs() == 1
}
