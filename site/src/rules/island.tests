import ./helpers { Patch, reef_of, reef_with }

test "a reef that's all under water has no island" {
  expect largest_island(reef_with("1 2o 3oo")) == []
}

test "squares that meet only at a corner are two islands" {
  expect largest_island(reef_with("1o 5 5 5 5 5 5 5 5  5 1o 2ooo")) == [10, 11]
}

test "the end of one row isn't joined to the start of the next" {
  expect largest_island(reef_with("5 5 5 5 5 5 5 5 1o  1o")) == [8]
}

// The model gives each square a label, and lets the lowest label spread over dry land.
fn largest_by_labels(reef: Reef) -> Int {
  is_dry = reef.squares.map(square => square.rubble >= square.floor)
  var labels = List.filled_by(63, at => at)
  for _ in 0..63 {
    for at in 0..63 {
      for other in [if at % 9 < 8 { at + 1 } else { at }, if at < 54 { at + 9 } else { at }] {
        if not (is_dry[at] and is_dry[other]) { continue }
        lowest = min(labels[at], labels[other])
        labels[at] = lowest
        labels[other] = lowest
      }
    }
  }

  var sizes = List.filled(63, 0)
  for at, label in labels {
    if is_dry[at] { sizes[label] += 1 }
  }

  sizes.max() else 0
}

test "the largest island is the one that a plain model finds" (patches: List<Patch>) {
  reef = reef_of(patches)
  expect largest_island(reef).size == largest_by_labels(reef)
}

test "the same holds on a map that's half land" (land: u64) {
  var patches = List<Patch>()
  for place in 0..63 {
    if (land >> place) & 1 == 1 { patches.push(Patch { place, deepening: 0, rubble: 1 }) }
  }

  reef = reef_of(patches)
  expect largest_island(reef).size == largest_by_labels(reef)
}
