// The reefs beyond the twelve charts. Each grows from its number, so it's the same for everyone.
// Addresses and saved results rely on that, so published.tests pins what comes out.
import random { Rng }
import ./chart { Chart }
import ./charts { charts }
import ./game { Game }
import ./grid { Place, column_of, neighbors, place_at, row_of, square_count }
import ./island { largest_island }
import ./pilot { explore }
import ./reef { Floor, Reef, Square }

pub const last_reef = 999_999

pub type ReefNumber = Int where 1 <= it <= last_reef

const coral_heads = 4
const rubble_heaps = 13
const longest_route = 5

const first_names = ["Noddy", "Petrel", "Turtle", "Cowrie", "Manta", "Frigate", "Urchin", "Pearl"]
const last_names = ["Bank", "Shoal", "Cay", "Ledge", "Flats", "Patch", "Spit"]

pub fn chart_for(number: ReefNumber) -> Chart { charts.get(number - 1) else survey(number) }

// Grows reefs until one makes a fair puzzle. Its goal is one square less than the largest
// island that the pilot can build there, which leaves a person more than one way to finish.
fn survey(number: Int) -> Chart {
  var rng = random.new(number)
  name = "{first_names[rng.below(first_names.size)]} {last_names[rng.below(last_names.size)]}"
  loop {
    reef = grow_reef(edit rng)
    grandest = explore(Game(reef, square_count), longest_route)
    goal = max(largest_island(grandest.reef).size - 1, 4)
    best = explore(Game(reef, goal), longest_route)
    if best.outcome() == :nesting and best.swells.size >= 3 {
      note = "An uncharted reef. Par is only the shortest way known, so you might beat it."
      return Chart { name, note, reef, goal, route: best.swells }
    }
  }
}

fn grow_reef(edit rng: Rng) -> Reef {
  crest = wander(edit rng)
  var squares = List<Square>()
  for place in 0..square_count {
    distance = crest.map(other => distance_between(place, other)).min() else 0
    floor = floor_at(distance, rng.below(3))
    squares.push(Square { floor })
  }

  var slopes =
    List.filled_by(square_count, place => place).filter(place => 2 <= squares[place].floor <= 4)
  rng.shuffle(edit slopes)
  for turn, place in slopes {
    if turn < coral_heads {
      squares[place].has_coral = true
    } else if turn < coral_heads + rubble_heaps {
      // A heap never starts out dry.
      squares[place].rubble = 1 + rng.below(squares[place].floor - 1)
    }
  }

  Reef(squares)
}

// The floor falls away from the crest, and a roll of 0 to 2 makes it uneven.
table floor_at(distance: Int, roll: Int) -> Floor {
  0 | 0 => 2
  0 | _ => 1
  1 | 0 => 4
  1 | _ => 3
  2 | 0 => 3
  2 | _ => 4
  3 | 0 => 4
  _ | _ => 5
}

// The reef's crest is a short random walk from the middle of the map.
fn wander(edit rng: Rng) -> List<Place> {
  var path: List<Place> = [place_at(4, 3)]
  while path.size < 7 {
    choices = neighbors(path[rng.below(path.size)])
    next = choices[rng.below(choices.size)]
    if not path.has(next) { path.push(next) }
  }

  path
}

fn distance_between(a: Place, b: Place) -> Int {
  (column_of(a) - column_of(b)).abs() + (row_of(a) - row_of(b)).abs()
}
