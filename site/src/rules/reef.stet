// A reef, and what a swell does to it.
import ./grid { Place, lanes_cover_the_map, square_count }
import ./swell { Swell }

// How far the bare rock lies below the surface, in meters.
pub type Floor = Int where 1 <= it <= 9

pub type Units = Int where it >= 0

pub data Square { floor: Floor, rubble: Units = 0, has_coral: Bool = false }

// Each unit of rubble takes a meter off the depth, which is negative on a heap above the water.
pub fn Square.depth(self) -> Int {
  // The claims about breaking are worded by this too, so they wouldn't notice a slip in it.
  claim result + @rubble == @floor

  @floor - @rubble
}

pub fn Square.is_dry(self) -> Bool { @depth() <= 0 }

pub fn Square.has_buried_coral(self) -> Bool { @has_coral and @rubble > 0 }

pub type Reef {
  pub readonly squares: List<Square>,
  pub readonly swept_off: Units,
  // All the rubble that the reef began with.
  pub readonly supply: Int,
}
  claim @squares.size == square_count
  // Every unit of rubble is either on the map or counted as swept off it.
  claim @squares.sum(square => square.rubble) + @swept_off == @supply

pub fn Reef.new(take squares: List<Square>) -> Reef {
  require squares.size == square_count
  claim result.squares == squares and result.swept_off == 0

  supply = squares.sum(square => square.rubble)
  Reef { squares, swept_off: 0, supply }
}

pub fn Reef.buried_coral(self) -> Int { @squares.count(square => square.has_buried_coral()) }

// Where one lane of a swell breaks, and the rubble that it throws. `landing` is none if that's
// beyond the edge of the map.
pub data Breaker { place: Place, units: Units, landing: Place? }

// Whether a swell breaks on this square: it's too shallow, and no earlier one in its lane is.
pub spec fn breaks_at(squares: [Square], swell: Swell, place: Place) -> Bool {
  require squares.size == square_count

  side = swell.side
  squares[place].depth() < swell.size.height and every step in 0..side.step_of(place) {
    squares[side.place(side.lane_of(place), step)].depth() >= swell.size.height
  }
}

// The breaker in one lane, or none if the wave rolls right through.
pub fn Reef.breaker(self, swell: Swell, lane: Int) -> Breaker? {
  require 0 <= lane < swell.side.lane_count
  claim (result is none) == every step in 0..swell.side.lane_length {
    @squares[swell.side.place(lane, step)].depth() >= swell.size.height
  }

  claim if result is some(breaker) {
    swell.side.lane_of(breaker.place) == lane
      and breaks_at(@squares, swell, breaker.place)
      and breaker.units == min(@squares[breaker.place].rubble, swell.size.lift)
      and breaker.landing == landing_from(breaker.place, swell)
  }

  for step in 0..swell.side.lane_length {
    place = swell.side.place(lane, step)
    if @squares[place].depth() < swell.size.height {
      units = min(@squares[place].rubble, swell.size.lift)
      return Breaker { place, units, landing: landing_from(place, swell) }
    }
  }

  none
}

fn landing_from(place: Place, swell: Swell) -> Place? {
  side = swell.side
  step = side.step_of(place) + swell.size.reach
  if step < side.lane_length { side.place(side.lane_of(place), step) } else { none }
}

// What each lane of a swell would do, in the order of the lanes.
pub fn Reef.forecast(self, swell: Swell) -> List<Breaker?> {
  claim result.size == swell.side.lane_count
  claim every lane in 0..result.size { result[lane] == @breaker(swell, lane) }

  List.filled_by(swell.side.lane_count, lane => @breaker(swell, lane))
}

// How much rubble a swell lifts from a square.
pub spec fn lifted(squares: [Square], swell: Swell, place: Place) -> Int {
  require squares.size == square_count

  if breaks_at(squares, swell, place) { min(squares[place].rubble, swell.size.lift) } else { 0 }
}

// How much rubble a swell drops on a square, which is what it lifts `reach` squares earlier.
pub spec fn landed(squares: [Square], swell: Swell, place: Place) -> Int {
  require squares.size == square_count

  side = swell.side
  step = side.step_of(place) - swell.size.reach
  if step >= 0 {
    lifted(squares, swell, side.place(side.lane_of(place), step))
  } else {
    0
  }
}

// How much rubble a square holds once a swell has gone by.
pub spec fn rubble_after(squares: [Square], swell: Swell, place: Place) -> Int {
  require squares.size == square_count

  squares[place].rubble - lifted(squares, swell, place) + landed(squares, swell, place)
}

// Behind a break, the one square where its rubble lands gains just that, and the rest are
// untouched.
pub proof fn breaks_give_shelter(reef: Reef, swell: Swell, broken: Place, behind: Place) {
  spec distance = swell.side.step_of(behind) - swell.side.step_of(broken)

  require breaks_at(reef.squares, swell, broken)
  require swell.side.lane_of(behind) == swell.side.lane_of(broken) and distance > 0

  spec gain = rubble_after(reef.squares, swell, behind) - reef.squares[behind].rubble
  claim gain == if distance == swell.size.reach { lifted(reef.squares, swell, broken) } else { 0 }

  lanes_cover_the_map(swell.side, broken)
}

// A square keeps all that it has if the water over it is at least as deep as the wave is high.
pub proof fn deep_rubble_stays(reef: Reef, swell: Swell, place: Place) {
  require reef.squares[place].floor - reef.squares[place].rubble >= swell.size.height
  claim rubble_after(reef.squares, swell, place) >= reef.squares[place].rubble
}

// How a lane's breaker changes the rubble on a square.
spec fn change_by(found: Breaker?, place: Place) -> Int {
  breaker = found else return 0
  (if breaker.landing == place { breaker.units } else { 0 })
    - (if breaker.place == place { breaker.units } else { 0 })
}

// A lane breaks only once, so its breaker names the one square that it lifts rubble from.
proof fn lane_breaks_once(reef: Reef, swell: Swell, place: Place) {
  spec found = reef.breaker(swell, swell.side.lane_of(place))
  claim breaks_at(reef.squares, swell, place) == (found?.place == place)

  lanes_cover_the_map(swell.side, place)
  if found is some(breaker) { lanes_cover_the_map(swell.side, breaker.place) }
}

// A lane's breaker accounts for all that happens in that lane, and changes nothing outside it.
proof fn breaker_keeps_to_its_lane(reef: Reef, swell: Swell, lane: Int, place: Place) {
  require 0 <= lane < swell.side.lane_count

  spec change = change_by(reef.breaker(swell, lane), place)
  claim if swell.side.lane_of(place) == lane {
    rubble_after(reef.squares, swell, place) == reef.squares[place].rubble + change
  } else {
    change == 0
  }

  lanes_cover_the_map(swell.side, place)
  lane_breaks_once(reef, swell, place)
  if reef.breaker(swell, lane) is some(breaker) { lanes_cover_the_map(swell.side, breaker.place) }
}

pub fn Reef.receive(edit self, swell: Swell) {
  spec before = old @squares
  claim every place in 0..square_count {
    @squares[place].rubble == rubble_after(before, swell, place)
      and @squares[place].floor == before[place].floor
      and @squares[place].has_coral == before[place].has_coral
  }

  claim @supply == old @supply and @swept_off >= old @swept_off

  for lane, found in @forecast(swell) {
    invariant every place in 0..square_count {
      @squares[place].rubble
        == if swell.side.lane_of(place) < lane {
          rubble_after(before, swell, place)
        } else {
          before[place].rubble
        }
    }

    prove every place in 0..square_count {
      if swell.side.lane_of(place) == lane {
        rubble_after(before, swell, place) == before[place].rubble + change_by(found, place)
      } else {
        change_by(found, place) == 0
      }
    } by {
      breaker_keeps_to_its_lane(old self, swell, lane, place)
    }

    breaker = found else continue
    @squares[breaker.place].rubble -= breaker.units
    match breaker.landing {
      some(place) => @squares[place].rubble += breaker.units
      none => @swept_off += breaker.units
    }
  }
}
