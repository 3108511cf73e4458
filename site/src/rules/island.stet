// Finds the dry land that terns can nest on.
import ./grid { Place, neighbors, share_an_edge, square_count }
import ./reef { Reef }

// Whether these are different squares, all dry, and each joined by an edge to an earlier one.
pub spec fn is_island(reef: Reef, places: [Place]) -> Bool {
  every i in 0..places.size {
    reef.squares[places[i]].rubble >= reef.squares[places[i]].floor
      and (every earlier in 0..i { places[earlier] != places[i] })
      and (i == 0 or any earlier in 0..i { share_an_edge(places[earlier], places[i]) })
  }
}

// Whether these squares include all the dry land that touches them.
spec fn is_whole(reef: Reef, places: [Place]) -> Bool {
  every place in places { has_dry_neighbors_of(reef, places, place) }
}

spec fn has_dry_neighbors_of(reef: Reef, places: [Place], place: Place) -> Bool {
  every next in 0..square_count {
    if share_an_edge(place, next) and reef.squares[next].is_dry() { places.has(next) }
  }
}

// An island that begins on whole land can't leave it.
proof fn stays_within(reef: Reef, land: [Place], island: [Place], count: Int) {
  require is_whole(reef, land) and is_island(reef, island)
  require 0 < count <= island.size and land.has(island[0])
  claim every i in 0..count { land.has(island[i]) }

  if count > 1 { stays_within(reef, land, island, count - 1) }
}

// So it's no larger than that land.
proof fn fits_within(reef: Reef, land: [Place], island: [Place]) {
  require is_whole(reef, land) and is_island(reef, island)
  require island.size > 0 and land.has(island[0])
  claim island.size <= land.size

  stays_within(reef, land, island, island.size)
  pigeonhole(island, place => place, land)
}

// The squares of the largest island. If two are as large, it's the one that reaches further north.
pub fn largest_island(reef: Reef) -> List<Place> {
  claim is_island(reef, result)
  claim every other: List<Place> {
    if is_island(reef, other) { other.size <= result.size }
  }

  claim terminates
  claim never panics

  var largest = List<Place>()
  for place in 0..square_count {
    // The best so far is whole, and no island that begins on an earlier square is larger.
    invariant is_island(reef, largest) and is_whole(reef, largest)
    invariant every other: List<Place> {
      if is_island(reef, other) and other.size > 0 and other[0] < place {
        other.size <= largest.size
      }
    }

    // So a square of it can be skipped, since an island that begins there fits within it.
    prove every other: List<Place> {
      if is_island(reef, other) and other.size > 0 and largest.has(other[0]) {
        other.size <= largest.size
      }
    } by {
      fits_within(reef, largest, other)
    }

    if not reef.squares[place].is_dry() or largest.has(place) { continue }
    island = island_around(reef, place)
    prove every other: List<Place> {
      if is_island(reef, other) and other.size > 0 and other[0] == place {
        other.size <= island.size
      }
    } by {
      fits_within(reef, island, other)
    }

    if island.size > largest.size { largest = island }
  }

  largest
}

fn island_around(reef: Reef, start: Place) -> List<Place> {
  require reef.squares[start].is_dry()
  claim is_island(reef, result) and is_whole(reef, result) and result.has(start)
  claim terminates
  claim never panics

  var island: List<Place> = [start], explored = 0
  while explored < island.size {
    invariant is_island(reef, island) and island.has(start) and 0 <= explored <= island.size
    invariant every i in 0..explored { has_dry_neighbors_of(reef, island, island[i]) }
    decreases square_count - explored

    // No square is added twice, so the search ends within the map.
    proof pigeonhole_in_range(island, place => place, 0, square_count)
    for next in neighbors(island[explored]) {
      if reef.squares[next].is_dry() and not island.has(next) { island.push(next) }
    }

    explored += 1
  }

  island
}
