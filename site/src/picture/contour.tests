fn cover_of(places: [Int]) -> List<F64> {
  List.filled_by(63, place => if places.has(place) { 1.0 } else { 0.0 })
}

test "one square gets one round outline, about as wide as it is" {
  [outline] = outlines(cover_of([10]), 0.5) else panic("there should be one outline")
  expect outline.all(point => (point.x - 1.5).hypot(point.y - 1.5).is_near(0.5, 0.05))
}

test "squares that share an edge share an outline, and those that touch at a corner don't" {
  expect outlines(cover_of([0, 1]), 0.55).size == 1
  expect outlines(cover_of([0, 10]), 0.55).size == 2
}

test "a ring has an outline inside it too" {
  expect outlines(cover_of([0, 1, 2, 9, 11, 18, 19, 20]), 0.5).size == 2
}

expect outlines(cover_of([]), 0.5).is_empty()
