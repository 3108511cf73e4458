// The fewest swells in which the player has won each reef. Numbered reefs and drawn ones are saved
// apart and in different forms, so each kind has a type, with the same `best_on` and `record`.
import json { Json }
import ./design { Design }

// `fewest_swells` is keyed by the reef's number.
pub type NumberedBests { fewest_swells: Map<Int, Size> = Map() }
  // No reef starts out finished, and a best of 0 could never be replaced by a real one.
  claim every _, best in @fewest_swells { best >= 1 }

pub NumberedBests is Json

pub fn NumberedBests.new() -> NumberedBests { NumberedBests {} }

pub fn NumberedBests.best_on(self, number: Int) -> Size? { @fewest_swells.get(number) }

pub fn NumberedBests.record(edit self, number: Int, swells: Size) {
  require swells >= 1
  claim @fewest_swells.get(number) == min(swells, old @fewest_swells.get(number) else swells)

  // Every other reef keeps the result that it had, or stays unfinished.
  claim every other: Int {
    if other != number { @fewest_swells.get(other) == old @fewest_swells.get(other) }
  }

  @fewest_swells[number] = min(swells, @best_on(number) else swells)
}

pub fn NumberedBests.first_unfinished(self) -> Int {
  claim result >= 1 and not @fewest_swells.has(result)
  claim every earlier in 1..result { @fewest_swells.has(earlier) }

  var number = 1
  while @fewest_swells.has(number) { number += 1 }
  number
}

test "the first unfinished reef is the first gap in the bests" {
  var bests = NumberedBests()
  for number in [2, 1, 4] { bests.record(number, 5) }
  expect bests.first_unfinished() == 3
}

// `fewest_swells` is keyed by the design's id.
pub type DrawnBests { fewest_swells: Map<Text, Size> = Map() }
  claim every _, best in @fewest_swells { best >= 1 }

pub DrawnBests is Json

pub fn DrawnBests.new() -> DrawnBests { DrawnBests {} }

pub fn DrawnBests.best_on(self, design: Design) -> Size? { @fewest_swells.get(design.id()) }

pub fn DrawnBests.record(edit self, design: Design, swells: Size) {
  require swells >= 1
  claim @best_on(design) == min(swells, old @best_on(design) else swells)
  claim every other: Design {
    if other != design { @best_on(other) == old @best_on(other) }
  }

  @fewest_swells[design.id()] = min(swells, @best_on(design) else swells)
}
