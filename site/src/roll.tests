import ./rules/helpers { Patch, reef_of }

test "a roll begins at the reef as it was, and ends where the rules leave it" (
  patches: List<Patch>,
  swell: Swell,
) {
  var reef = reef_of(patches)
  roll = Roll(reef, swell)
  expect roll.heaps_at(0.0) == reef.squares.map(square => Int(square.rubble))
  expect roll.depths_at(0.0) == reef.squares.map(square => F64(square.depth()))
  reef.receive(swell)
  expect roll.heaps_at(roll.length()) == reef.squares.map(square => Int(square.rubble))
  expect roll.depths_at(roll.length()) == reef.squares.map(square => F64(square.depth()))
  expect roll.length() < 3.0
}
