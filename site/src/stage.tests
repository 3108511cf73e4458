// What the map shows. The tests that read the canvases' pixels run in Chromium.
import test_tabs { BrowserTab, css, open_tab, wait }
import ./player { send, send_route, shown_map }
import ./ruler { Ruler }
import ./tabs { open_page }

with test_tabs

type Color = (Int, Int, Int)

// A faint glint mustn't pass for solid white, so the color is dimmed by its opacity.
fn dimmed_color_at(tab: BrowserTab, canvas: Str, x: F64, y: F64) -> Color {
  color = Ruler(tab).color_at(canvas, x, y)
  (color.r * color.a / 255, color.g * color.a / 255, color.b * color.a / 255)
}

// The seabed is speckled, so a color counts as the one that it's nearest to.
fn depths_along(tab: BrowserTab, row: Int) -> List<Int> {
  by_depth = [
    (241, 220, 170), (132, 220, 207), (44, 173, 192), (23, 127, 171), (16, 87, 138), (11, 58, 99),
  ]
  List.filled_by(9, column => {
    (r, g, b) = dimmed_color_at(tab, "#seabed", F64(column) + 0.5, F64(row) + 0.5)
    gaps =
      by_depth.map(((red, green, blue)) => (r - red).abs() + (g - green).abs() + (b - blue).abs())
    gaps.find(gaps.min() else 0) else -1
  })
}

test "each square has the color of its depth" {
  tab = open_tab("/")
  wait(100ms)
  expect depths_along(tab, 2) == [5, 4, 1, 2, 1, 2, 3, 3, 5]
  expect depths_along(tab, 3) == [4, 3, 1, 2, 1, 1, 2, 3, 4]
}

test "the map is drawn again when the window changes size, and fits a phone" {
  tab = open_tab("/")
  tab.resize(360, 740)
  wait(100ms)
  expect depths_along(tab, 3) == [4, 3, 1, 2, 1, 1, 2, 3, 4]
  expect not tab.overflows_horizontally(css("html"))
}

fn is_near(color: Color, wanted: Color) -> Bool {
  (color.0 - wanted.0).abs() + (color.1 - wanted.1).abs() + (color.2 - wanted.2).abs() < 40
}

// The columns of a row where the front canvas has this color, at one point of each square.
fn columns_with(tab: BrowserTab, wanted: Color, row: Int, x: F64, y: F64) -> List<Int> {
  [0, 1, 2, 3, 4, 5, 6, 7, 8].filter(
    column => is_near(dimmed_color_at(tab, "#map", F64(column) + x, F64(row) + y), wanted)
  )
}

const rubble: Color = (253, 245, 225)
const gold: Color = (255, 201, 77)

test "the seabed and the rubble are redrawn after a swell, and after Undo" {
  tab = open_page("/", is_still: true, frame_rate: 10)
  send(tab, "Small", "west")
  tab.hover("Small swell from the east")
  wait(200ms)
  expect depths_along(tab, 3) == [4, 3, 2, 1, 1, 1, 2, 3, 4]
  expect columns_with(tab, rubble, 3, 0.52, 0.52) == [3]
  tab.click("Undo")
  wait(200ms)
  expect depths_along(tab, 3) == [4, 3, 1, 2, 1, 1, 2, 3, 4]
  expect columns_with(tab, rubble, 3, 0.52, 0.52) == [2]
}

test "a heap shows each of its units" {
  tab = open_page("/?reef=2", is_still: true, frame_rate: 10)
  tab.hover("Small swell from the east")
  wait(200ms)

  // C5 has three units, so a circle round its middle passes from water to rubble three times.
  // Rubble's sides, top and pores all have more red in them than anything else there.
  circle = List.filled_by(36, turn => {
    angle = F64(turn * 10).to_radians()
    dimmed_color_at(tab, "#map", 2.53 + 0.27 * angle.cos(), 4.55 + 0.27 * angle.sin()).0 > 170
  })

  expect List
      .filled_by(36, turn => circle[turn] and not circle[(turn + 1) % 36])
      .count(is_end => is_end)
    == 3
}

test "each depth is printed on a patch of its own color, rubble included" {
  tab = open_page("/", is_still: true, frame_rate: 10)
  tab.hover("Small swell from the east")
  wait(200ms)
  expect columns_with(tab, (132, 220, 207), 4, 0.32, 0.21) == [2, 4]
}

test "the window's size sets the canvas's pixels, and the size of the print" {
  set_time_limit(120s)
  (size, pixels, patch_width) = each(
    ((390, 800), 690, 0.4),
    ((683, 650), 690, 0.4),
    ((768, 730), 690, 0.4),
    ((880, 600), 690, 0.27),
    ((897, 700), 745, 0.27),
    ((768, 1024), 755, 0.27),
    ((1280, 800), 866, 0.27),
    ((2560, 1440), 1641, 0.27),
  )
  tab = open_page("/?reef=12", size: size, is_still: true)
  wait(1s)
  expect tab.attribute(css("#map"), "width") == "{pixels}"

  // Nothing else is solid on this line through B1's patch. It's read every hundredth of a square.
  ruler = Ruler(tab)
  line = List.filled_by(60, step => ruler.color_at("#map", 0.91 + 0.01 * F64(step), 0.21))
  expect (0.01 * F64(line.count(color => color.a > 160)) - patch_width).abs() < 0.03
}

test "the forecast marks each break, rings each landing, and turns red over coral" {
  tab = open_page("/?reef=3", is_still: true, frame_rate: 10)
  tab.hover("Medium swell from the west")
  wait(200ms)
  expect columns_with(tab, (255, 255, 255), 3, 0.09, 0.5) == [2]
  expect columns_with(tab, gold, 3, 0.5, 0.92) == [4]
  expect columns_with(tab, gold, 3, 0.25, 0.5) == [3, 4]
  expect columns_with(tab, gold, 4, 0.5, 0.92) == []
  expect columns_with(tab, (255, 61, 94), 4, 0.5, 0.92) == [4]
}

test "the forecast tints only the landings that would dry" {
  tab = open_page("/", is_still: true, frame_rate: 10)
  for (size, tinted) in [("Small", List<Int>()), ("Medium", [4])] {
    tab.hover("{size} swell from the west")
    wait(200ms)
    expect columns_with(tab, (153, 139, 102), 3, 0.5, 0.8) == tinted
  }
}

test "a dry square's number is written in its own corner" {
  tab = open_page("/?reef=12", is_still: true, frame_rate: 10)
  send_route(tab, "N3 E2 N2 W1")

  // D4 reads 0 and E4 reads +1. Only the numbers for 2 m or less are in dark ink.
  inked = [1, 2, 3, 4, 5, 6].filter(column => has_dark_ink(tab, column, 3))
  expect inked == [3, 4, 5]
}

fn has_dark_ink(tab: BrowserTab, column: Int, row: Int) -> Bool {
  across = List.filled_by(20, step => F64(column) + 0.11 + 0.01 * F64(step))
  across.any(x => is_near(dimmed_color_at(tab, "#map", x, F64(row) + 0.21), (8, 58, 82)))
}

test "buried coral turns gray" {
  tab = open_page("/", is_still: true, frame_rate: 10)
  send(tab, "Small", "west")
  expect gray_points_on_d6(tab) == 0
  send(tab, "Large", "north")
  expect gray_points_on_d6(tab) > 0
}

fn gray_points_on_d6(tab: BrowserTab) -> Int {
  angles = List.filled_by(24, turn => F64(turn) * 0.26)
  angles.count(
    angle => is_near(
      dimmed_color_at(tab, "#map", 3.53 + 0.23 * angle.cos(), 5.54 + 0.23 * angle.sin()),
      (119, 120, 124),
    )
  )
}

test "a finished island is sand, and has a tern on each square" {
  tab = open_page("/", is_still: true, frame_rate: 10)
  send(tab, "Medium", "west")
  expect depths_along(tab, 3) == [4, 3, 2, 2, 0, 1, 2, 3, 4]
  for row in 1..=5 {
    terns = columns_with(tab, (255, 255, 255), row, 0.5, 0.5)
    expect terns == if 2 <= row <= 4 { [4] } else { [] }
  }
}

test "the draft is painted as a reef in play is, and again after each edit" {
  set_time_limit(120s)
  tab = open_page("/?reef=1&draft=drawing", is_still: true, frame_rate: 10)
  wait(200ms)
  expect depths_along(tab, 3) == [5, 5, 5, 5, 5, 5, 5, 5, 5]
  for target in ["Copy in First Light", "Add rubble", "H4"] { tab.click(target) }
  wait(200ms)
  expect depths_along(tab, 3) == [4, 3, 1, 2, 1, 1, 2, 2, 4]
  expect columns_with(tab, rubble, 3, 0.52, 0.52) == [2, 7]
}

test "a screen reader is told what's on each square" {
  tab = open_tab("/")
  tab.press("enter")
  wait(3s)
  expect shown_map(tab)[2]
    == "A3 5 deep; B3 4 deep; C3 2 deep; D3 1 deep, 1 rubble; E3 1 deep; F3 2 deep; G3 3 deep; H3 3 deep, coral; I3 5 deep"
}
