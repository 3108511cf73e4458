import ./helpers { Patch, reef_of, reef_with }
import ./swell { Strength }

// The rubble along the top row after one swell from the west, and how much was swept off.
fn after_westerly(top_row: Str, size: Strength) -> (List<Int>, Int) {
  var reef = reef_with(top_row)
  reef.receive(Swell { side: :west, size })
  (reef.squares[..9].map(square => Int(square.rubble)), reef.swept_off)
}

test "each size trips at the first square that's shallower than it is tall" {
  steps = "5o 4o 3o 2o 5 5 5 5 5"
  expect after_westerly(steps, :large) == ([1, 0, 1, 1, 1, 0, 0, 0, 0], 0)
  expect after_westerly(steps, :medium) == ([1, 1, 0, 1, 1, 0, 0, 0, 0], 0)
  expect after_westerly(steps, :small) == ([1, 1, 1, 0, 1, 0, 0, 0, 0], 0)
}

test "a bigger breaker lifts more, and throws it further" {
  heap = "2oooo 5 5 5 5 5 5 5 5"
  expect after_westerly(heap, :small) == ([3, 1, 0, 0, 0, 0, 0, 0, 0], 0)
  expect after_westerly(heap, :medium) == ([2, 0, 2, 0, 0, 0, 0, 0, 0], 0)
  expect after_westerly(heap, :large) == ([1, 0, 0, 3, 0, 0, 0, 0, 0], 0)
}

test "a bare shoal shelters the rubble behind it" {
  expect after_westerly("5 1 2oo 5 5 5 5 5 5", :large) == ([0, 0, 2, 0, 0, 0, 0, 0, 0], 0)
}

test "rubble that's thrown past the edge is counted, and doesn't wrap into the next row" {
  expect after_westerly("5 5 5 5 5 5 2oo 5 5", :medium) == ([0, 0, 0, 0, 0, 0, 0, 0, 2], 0)
  expect after_westerly("5 5 5 5 5 5 2oo 5 5", :large) == ([0, 0, 0, 0, 0, 0, 0, 0, 0], 2)
}

// The model walks over the map by columns and rows, and shares no code with the rules.
fn modeled(start: Reef, swell: Swell) -> (List<Int>, Int) {
  var rubble = start.squares.map(square => Int(square.rubble)), lost = 0
  power = match swell.size {
    :small => 1
    :medium => 2
    :large => 3
  }

  (dx, dy) = match swell.side {
    :north => (0, 1)
    :east => (-1, 0)
    :south => (0, -1)
    :west => (1, 0)
  }

  for at, square in start.squares {
    (x, y) = (at % 9, at / 9)
    is_sheltered = [1, 2, 3, 4, 5, 6, 7, 8].any(
      back => is_shallow(start, x - back * dx, y - back * dy, power + 1)
    )
    if is_sheltered or not is_shallow(start, x, y, power + 1) { continue }
    units = min(square.rubble, power)
    rubble[at] -= units
    (to_x, to_y) = (x + power * dx, y + power * dy)
    if 0 <= to_x < 9 and 0 <= to_y < 7 { rubble[to_y * 9 + to_x] += units } else { lost += units }
  }

  (rubble, start.swept_off + lost)
}

fn is_shallow(reef: Reef, x: Int, y: Int, height: Int) -> Bool {
  0 <= x < 9
    and 0 <= y < 7
    and reef.squares[y * 9 + x].floor - reef.squares[y * 9 + x].rubble < height
}

test "any run of swells agrees with a plain model" (patches: List<Patch>, swells: List<Swell>) {
  var reef = reef_of(patches)
  for swell in swells {
    expected = modeled(reef, swell)
    reef.receive(swell)
    expect (reef.squares.map(square => Int(square.rubble)), reef.swept_off) == expected
  }
}
