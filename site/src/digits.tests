// These read the digits that are drawn on the map, from its pixels. Fonts differ between machines,
// so each digit is compared with the rows' numbers, 1 to 7, which are drawn in the same font.
import test_tabs { BrowserTab, wait }
import ./player { send }
import ./ruler { Ruler }
import ./tabs { open_page }

with test_tabs

// How much red there is at each point of a grid over a digit. The amounts are shifted and scaled to
// have a mean of 0 and a length of 1, so that the colors of the ink and the ground don't matter.
type Shape = List<F64>

// The middle and the height are in squares.
fn shape_at(tab: BrowserTab, canvas: Str, x: F64, y: F64, height: F64) -> Shape {
  ruler = Ruler(tab)
  reds = List.filled_by(6 * 8, point => {
    across = x + 0.09 * height * (F64(point % 6) - 2.5)
    down = y + 0.1 * height * (F64(point / 6) - 3.5)
    color = ruler.color_at(canvas, across, down)
    F64(color.r * color.a)
  })

  mean = reds.sum() / F64(reds.size)
  length = reds.sum(red => (red - mean).powi(2)).sqrt()
  reds.map(red => (red - mean) / length)
}

// It's 1 for the same shape, whether that's light on dark or dark on light.
fn likeness(a: Shape, b: Shape) -> F64 { List.filled_by(a.size, at => a[at] * b[at]).sum().abs() }

data Reader { tab: BrowserTab, row_numbers: List<Shape> }

// It reads a large map, with nothing drifting over it.
fn Reader.new(address: Str) -> Reader {
  tab = open_page(address, size: (2200, 1600), is_still: true, frame_rate: 4)
  wait(1s)
  row_numbers = List.filled_by(7, row => shape_at(tab, "#seabed", -0.17, F64(row) + 0.5, 0.2))
  Reader { tab, row_numbers }
}

// It's "?" if no digit from 1 to 7 is much like what's there.
fn Reader.digit_at(self, x: F64, y: F64, height: F64) -> Text {
  shape = shape_at(@tab, "#map", x, y, height)
  var digit = "?", best = 0.7
  for row, number in @row_numbers {
    if likeness(shape, number) > best { (digit, best) = ("{row + 1}", likeness(shape, number)) }
  }

  digit
}

fn Reader.depths_along(self, row: Int) -> Text {
  List.filled_by(9, column => @digit_at(F64(column) + 0.21, F64(row) + 0.21, 0.22)).join(" ")
}

test "each square has its depth printed in its corner, before a swell and after it" {
  set_time_limit(120s)
  reader = Reader("/")
  expect reader.depths_along(2) == "5 4 1 2 1 2 3 3 5"
  expect reader.depths_along(3) == "4 3 1 2 1 1 2 3 4"
  send(reader.tab, "Small", "west")
  expect reader.depths_along(2) == "5 4 2 1 1 2 3 3 5"
}

test "while a swell rolls, the depths already follow the rubble that has landed" {
  set_time_limit(120s)
  reader = Reader("/")
  reader.tab.set_reduced_motion(false)
  reader.tab.click("Small swell from the west")
  wait(1700ms)
  expect reader.tab.is_visible("Here it comes…")
  expect reader.depths_along(2) == "5 4 2 1 1 2 3 3 5"
}

test "each arrow's badge says how many units it would throw" {
  set_time_limit(120s)
  reader = Reader("/?reef=2")

  // C5 has three units, and its badge is on its eastern edge.
  for (size, units) in [("Small", "1"), ("Medium", "2"), ("Large", "3")] {
    reader.tab.hover("{size} swell from the west")
    wait(1s)
    expect reader.digit_at(2.94, 4.5, 0.19) == units
  }
}
