test "the middle of a lane's step is the middle of the square that the rules mean" (
  side: Side,
  place: Place,
) {
  middle = lane_point(side, F64(side.lane_of(place)) + 0.5, F64(side.step_of(place)) + 0.5)
  expect middle == center_of(place) and place_under(middle) == place
}

expect place_under(Point { x: -0.2, y: 3.0 }) is none
expect place_under(Point { x: 9.0, y: 3.0 }) is none
