// These read the canvases' pixels, so they run in Chromium.
import test_tabs { BrowserTab, css, open_tab, wait }

with test_tabs

type Color = (Int, Int, Int)

// The color at a point of the map, which is 9 squares wide with a margin of 1.25 on each side.
fn color_at(tab: BrowserTab, canvas: Str, x: F64, y: F64) -> Color {
  square = tab.bounding_box(css(canvas)).width / 11.5
  color = tab.color_at(css(canvas), (x + 1.25) * square, (y + 1.25) * square)
  (color.r, color.g, color.b)
}

// The seabed is speckled, so a color counts as the one that it's nearest to.
fn depths_along(tab: BrowserTab, row: Int) -> List<Int> {
  by_depth = [
    (241, 220, 170), (132, 220, 207), (44, 173, 192), (23, 127, 171), (16, 87, 138), (11, 58, 99),
  ]
  List.filled_by(9, column => {
    (r, g, b) = color_at(tab, "#seabed", F64(column) + 0.5, F64(row) + 0.5)
    gaps =
      by_depth.map(((red, green, blue)) => (r - red).abs() + (g - green).abs() + (b - blue).abs())
    gaps.find(gaps.min() else 0) else -1
  })
}

test "each square has the color of its depth" {
  tab = open_tab("/")
  wait(100ms)
  expect depths_along(tab, 2) == [5, 4, 1, 2, 1, 2, 3, 3, 5]
  expect depths_along(tab, 3) == [4, 3, 1, 2, 1, 1, 2, 3, 4]
}

test "the map is drawn again when the window changes size, and fits a phone" {
  tab = open_tab("/")
  tab.resize(360, 740)
  wait(100ms)
  expect depths_along(tab, 3) == [4, 3, 1, 2, 1, 1, 2, 3, 4]
  expect not tab.overflows_horizontally(css("html"))
}
