import test_tabs { BrowserTab, css, open_tab, wait }
import ./keys
import ./player { send_all, send_route }
import ./ruler { Ruler }
import ./rules/game { Game }
import ./rules/grid { column_of, row_of }
import ./rules/swell { every_swell }
import ./rules/uncharted { chart_for }
import ./tabs { open_page }
import ./words { swell_title }

with test_tabs

fn side_view(tab: BrowserTab) -> List<Text> { tab.texts(css(".side-view h3, .side-view p")) }

test "the side view starts at the busiest lane, and steps through the others" {
  tab = open_tab("/?reef=3")
  tab.hover("Large swell from the west")
  expect side_view(tab) == [
    "Row 4, from the side",
    "The 4 m wave breaks at C4, which is 1 m deep, and throws 2 units to F4.",
  ]
  tab.click("Previous lane")
  expect side_view(tab) == [
    "Row 3, from the side",
    "The 4 m wave breaks at D3, which is 3 m deep. There's no rubble there to throw.",
  ]
  for _ in 0..3 { tab.click("Previous lane") }
  expect side_view(tab) == [
    "Row 7, from the side",
    "Nothing here is less than 4 m deep, so the wave rolls right through.",
  ]
}

test "a new aim brings up the lane that would bury coral" {
  tab = open_tab("/?reef=3")
  for _ in 0..2 { tab.click("Next lane") }
  tab.hover("Medium swell from the west")
  expect side_view(tab) == [
    "Row 5, from the side",
    "The 3 m wave breaks at C5, which is 2 m deep, and throws 2 units to E5.",
  ]
}

test "the last column isn't taken for a row when the aim turns" {
  tab = open_tab("/")
  tab.hover("Small swell from the north")
  for _ in 0..3 { tab.click("Previous lane") }
  expect side_view(tab)[0] == "Column I, from the side"
  tab.hover("Small swell from the east")
  wait(100ms)
  expect side_view(tab)[0] == "Row 4, from the side"
}

test "pointing at the map shows that lane, with its rubble stacked to the right depth" {
  tab = open_tab("/?reef=3")
  Ruler(tab).point_at(7.25, 4.15)
  wait(100ms)
  expect side_view(tab)[0] == "Row 5, from the side"

  // C5 has a floor of 4 and two units, so the meters are water, water, rubble, rubble and rock.
  unit = tab.bounding_box(css("#section")).width / 10.0
  reds = [0.5, 1.5, 2.5, 3.5, 4.5].map(
    depth => tab.color_at(css("#section"), 3.1 * unit, (1.5 + 0.44 * depth) * unit).r
  )
  expect reds == [58, 58, 253, 253, 39]
}

test "a swell from the east comes in from the right, with its line as deep as it is high" {
  tab = open_tab("/?reef=3")
  tab.hover("Medium swell from the east")
  wait(100ms)
  expect side_view(tab)[0] == "Row 4, from the side"

  // The line ends in a white dot, at the eastern edge of G4.
  unit = tab.bounding_box(css("#section")).width / 10.0
  dot = tab.color_at(css("#section"), (0.8 + 7.0 * 8.4 / 9.0) * unit, (1.5 + 0.44 * 3.0) * unit)
  expect (dot.r, dot.g, dot.b) == (255, 255, 255)
}

test "the keyboard steps through the lanes of the swell that's aimed, which keeps the focus" {
  tab = open_tab("/?reef=3")
  for key in ["up", "2", "n"] { tab.press(key) }
  expect side_view(tab) == [
    "Column D, from the side",
    "The 3 m wave breaks at D4, which is 2 m deep. There's no rubble there to throw.",
  ]
  for key in ["p", "p"] { tab.press(key) }
  expect side_view(tab)[0] == "Column B, from the side"
  expect tab.is_focused("Medium swell from the north")
}

test "every side view that the mouse can bring up, the keys in the help can too" {
  swell = every_swell[each(0..12)]
  tab = open_tab("/?reef=3")
  tab.hover(swell_title(swell))
  var by_mouse = List<List<Text>>(), by_keys = List<List<Text>>()
  for _ in 0..swell.side.lane_count {
    tab.click("Next lane")
    by_mouse.push(side_view(tab))
  }

  for command in keys.commands {
    tab.focus(swell_title(swell))
    for _ in 0..swell.side.lane_count {
      tab.press(command.keys)
      if not tab.is_focused(swell_title(swell)) { break }
      by_keys.push(side_view(tab))
    }
  }

  expect Set.of(by_mouse).size == swell.side.lane_count
  expect by_mouse.filter(seen => not by_keys.has(seen)) == []
}

// Counts the blocks of rubble on a line down a row's side view, which is 10 units wide. The line is
// a little to one side of a column's middle, where an arrow would start or end.
fn blocks_at(tab: BrowserTab, column: Int) -> Int {
  box = tab.bounding_box(css("#section"))
  x = box.width / 10.0 * (0.8 + 8.4 * (F64(column) + 0.7) / 9.0)
  is_block = List.filled_by(box.height.to_int_clamped(0, 400), y => {
    color = tab.color_at(css("#section"), x, F64(y))
    color.r > 245 and 215 < color.b < 235
  })

  List.filled_by(is_block.size - 1, y => is_block[y] and not is_block[y + 1]).count(ends => ends)
}

fn show_row(tab: BrowserTab, row: Int) {
  for _ in 0..7 {
    if side_view(tab)[0] != "Row {row + 1}, from the side" { tab.press("n") }
  }

  wait(1s)
}

test "a heap that stands five meters above the water is shown whole" {
  tab = open_page("/?reef=12", frame_rate: 2)
  send_route(tab, "W3 N2 S2")
  tab.hover("Small swell from the east")
  show_row(tab, 3)
  expect tab.has_text(css(".stage li"), "D4 dry, 6 rubble") and blocks_at(tab, 3) == 6
}

fn is_top_edge_clear(tab: BrowserTab) -> Bool {
  width = tab.bounding_box(css("#section")).width
  List
    .filled_by(100, step => tab.color_at(css("#section"), width * F64(step) / 100.0, 0.0))
    .all(color => (color.r, color.g, color.b) == (201, 231, 242))
}

fn least_depth(game: Game) -> Int { game.reef.squares.map(square => square.depth()).min() else 0 }

// Each swell is the one that piles the rubble highest.
test "however high a heap grows, the side view has room for it and for the arrow" {
  set_time_limit(120s)
  number = each(5, 12, 13)
  var game = chart_for(number).new_game()
  tab = open_page("/?reef={number}")
  for _ in 0..5 {
    safe = every_swell.filter(swell => game.after(swell).outcome() == :building)
    piling = safe.min_by(swell => least_depth(game.after(swell))) else panic("no swell is safe")
    game.send(piling)
    send_all(tab, [piling])
    place = game.reef.squares.find_where(square => square.depth() == least_depth(game))
      else panic("some square is the highest")
    for aim in ["Large swell from the east", "Small swell from the west"] {
      tab.hover(aim)
      show_row(tab, row_of(place))
      expect is_top_edge_clear(tab)
    }

    expect blocks_at(tab, column_of(place)) == game.reef.squares[place].rubble
  }

  expect least_depth(game) <= -4
}
