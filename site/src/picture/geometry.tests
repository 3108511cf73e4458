test "the middle of a lane's step is the middle of the square that the rules mean" (
  side: Side,
  place: Place,
) {
  middle = lane_point(side, F64(side.lane_of(place)) + 0.5, F64(side.step_of(place)) + 0.5)
  expect middle == center_of(place) and place_under(middle) == place
}

expect place_under(Point { x: -0.2, y: 3.0 }) is none
expect place_under(Point { x: 9.0, y: 3.0 }) is none

test "a line takes in each square that it runs through, and none that's out at sea" {
  expect places_between(Point { x: 2.1, y: 0.1 }, Point { x: 2.9, y: 0.9 }) == [2]
  expect places_between(Point { x: 0.9, y: 0.1 }, Point { x: 2.9, y: 2.1 }) == [0, 10, 20]
  expect places_between(Point { x: 11.0, y: 1.5 }, Point { x: 6.5, y: 1.5 }) == [17, 16, 15]
  expect places_between(Point { x: -0.1, y: -3.0 }, Point { x: -0.1, y: 9.0 }) == []
}
