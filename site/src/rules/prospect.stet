// What a swell would do, added up for the player to read before sending it.
import ./game { Game }
import ./grid { Place, square_count }
import ./island { largest_island }
import ./reef { Breaker }
import ./swell { Swell }

pub data Prospect {
  swell: Swell,
  breakers: List<Breaker?>,
  moved: Int,
  swept_off: Int,
  island_size: Int,
  // The squares that would come out of the water, and the coral that would be buried.
  dried: List<Place>,
  buried: List<Place>,
}

const every_place: List<Place> = List.filled_by(square_count, place => Place(place))

// The answer comes from trying the swell on a copy of the reef, so it can't differ from the event.
pub fn prospect_of(game: Game, swell: Swell) -> Prospect {
  before = game.reef
  var after = copy game.reef
  after.receive(swell)
  breakers = before.forecast(swell)
  Prospect {
    swell,
    moved: breakers.sum(breaker => breaker?.units else 0),
    breakers,
    swept_off: after.swept_off - before.swept_off,
    island_size: largest_island(after).size,
    dried: every_place.filter(at => after.squares[at].is_dry() and not before.squares[at].is_dry()),
    buried: every_place.filter(at => after.squares[at].has_buried_coral()),
  }
}
