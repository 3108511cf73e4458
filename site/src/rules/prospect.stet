// What a swell would do, added up for the player to read before sending it.
import ./game { Game }
import ./grid { Place, square_count }
import ./island { largest_island }
import ./reef { Breaker, Reef, rubble_after }
import ./swell { Swell }

pub data Prospect {
  swell: Swell,
  breakers: List<Breaker?>,
  moved: Int,
  swept_off: Int,
  island_size: Int,
  // The squares that would come out of the water, and the coral that would be buried.
  dried: List<Place>,
  buried: List<Place>,
}

const every_place: List<Place> = List.filled_by(square_count, place => Place(place))

// The answer comes from trying the swell on a copy of the reef, so it can't differ from the event.
pub fn prospect_of(game: Game, swell: Swell) -> Prospect {
  claim if game.outcome() == :building and game.after(swell) returns next {
    result.swell == swell
      and result.swept_off == next.reef.swept_off - game.reef.swept_off
      and result.island_size == largest_island(next.reef).size
  }

  // It never leaves out a burial, or warns of one that wouldn't happen.
  claim every place in 0..square_count {
    result.buried.has(place)
      == (game.reef.squares[place].has_coral and rubble_after(game.reef.squares, swell, place) > 0)
  }

  claim every place in 0..square_count {
    result.dried.has(place)
      == (game.reef.squares[place].rubble
        < game.reef.squares[place].floor
        <= rubble_after(game.reef.squares, swell, place))
  }

  claim result.breakers == game.reef.forecast(swell)

  before = game.reef
  var after = copy game.reef
  after.receive(swell)
  breakers = before.forecast(swell)
  Prospect {
    swell,
    moved: breakers.sum(breaker => breaker?.units else 0),
    breakers,
    swept_off: after.swept_off - before.swept_off,
    island_size: largest_island(after).size,
    dried: every_place.filter(at => after.squares[at].is_dry() and not before.squares[at].is_dry()),
    buried: every_place.filter(at => after.squares[at].has_buried_coral()),
  }
}

// The lane that's most worth a look: one that buries coral, or else moves the most rubble. Among
// equals, it's the one nearest the middle.
pub fn busiest_lane(reef: Reef, swell: Swell) -> Int {
  claim 0 <= result < swell.side.lane_count

  lanes = List.filled_by(swell.side.lane_count, lane => lane)
  lanes.max_by(
    lane => (interest_of(reef, reef.breaker(swell, lane)), -(lane - lanes.size / 2).abs())
  ) else 0
}

fn interest_of(reef: Reef, found: Breaker?) -> Int {
  breaker = found else return -1
  if breaker.units > 0 and breaker.landing is some(place) and reef.squares[place].has_coral {
    10
  } else {
    breaker.units
  }
}
