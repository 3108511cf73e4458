// The player's best result on each reef. This is what the browser saves.
import json { Json }

// `fewest_swells` is keyed by the reef's number.
pub type Logbook { pub readonly fewest_swells: Map<Int, Size> = Map() }
  // No reef starts out finished, and a best of 0 could never be replaced by a real one.
  claim every _, best in @fewest_swells { best >= 1 }

pub Logbook is Json

pub fn Logbook.new() -> Logbook { Logbook {} }

pub fn Logbook.record(edit self, reef: Int, swells: Size) {
  require swells >= 1
  claim @fewest_swells.get(reef) == min(swells, old @fewest_swells.get(reef) else swells)

  // No earlier result is lost or made worse.
  claim every number, best in old @fewest_swells {
    @fewest_swells.get(number) is some(now) and now <= best
  }

  // Every other reef keeps the result that it had, or stays unfinished.
  claim every other: Int {
    if other != reef { @fewest_swells.get(other) == old @fewest_swells.get(other) }
  }

  @fewest_swells[reef] = min(swells, @fewest_swells.get(reef) else swells)
}

pub fn Logbook.first_unfinished(self) -> Int {
  claim result >= 1 and not @fewest_swells.has(result)
  claim every earlier in 1..result { @fewest_swells.has(earlier) }

  var number = 1
  while @fewest_swells.has(number) { number += 1 }
  number
}

test "the first unfinished reef is the first gap in the logbook" {
  var logbook = Logbook {}
  for reef in [2, 1, 4] { logbook.record(reef, 5) }
  expect logbook.first_unfinished() == 3
}
