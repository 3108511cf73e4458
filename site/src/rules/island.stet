// Finds the dry land that terns can nest on.
import ./grid { Place, neighbors, share_an_edge, square_count }
import ./reef { Reef }

// Whether these are different squares, all dry, and each joined by an edge to an earlier one.
pub spec fn is_island(reef: Reef, places: [Place]) -> Bool {
  every i in 0..places.size {
    reef.squares[places[i]].rubble >= reef.squares[places[i]].floor
      and (every earlier in 0..i { places[earlier] != places[i] })
      and (i == 0 or any earlier in 0..i { share_an_edge(places[earlier], places[i]) })
  }
}

// The squares of the largest island. If two are as large, it's the one that reaches further north.
pub fn largest_island(reef: Reef) -> List<Place> {
  claim is_island(reef, result)

  var largest = List<Place>()
  for place in 0..square_count {
    if not reef.squares[place].is_dry() or largest.has(place) { continue }
    island = island_around(reef, place)
    if island.size > largest.size { largest = island }
  }

  largest
}

fn island_around(reef: Reef, start: Place) -> List<Place> {
  require reef.squares[start].is_dry()
  claim is_island(reef, result)

  var island: List<Place> = [start], explored = 0
  while explored < island.size {
    for next in neighbors(island[explored]) {
      if reef.squares[next].is_dry() and not island.has(next) { island.push(next) }
    }

    explored += 1
  }

  island
}
