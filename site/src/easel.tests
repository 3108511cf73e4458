// Drawing by drags and by touch. These need the page's layout, so they run in Chromium.
import test_tabs { BrowserTab }
import ./drawer { map_of, open_draft, open_drawing, refusal, start_drawing }
import ./player { shown_map }
import ./rules/draft { Draft }
import ./rules/helpers { draft_of, steps }
import ./tabs { open_page }

with test_tabs

fn move_over(tab: BrowserTab, squares: Str) {
  for square in squares.words() { tab.point_at(square, 20.0, 20.0) }
}

fn drag_over(tab: BrowserTab, squares: Str) {
  move_over(tab, squares[..2])
  tab.pointer_down()
  move_over(tab, squares)
  tab.pointer_up()
}

test "a drag is one step" {
  tab = open_drawing()
  tab.click("Floor 2")
  drag_over(tab, "C3 C4 D3 D4")
  move_over(tab, "H6")
  drawn = map_of(draft_of("x", 3, "5 ".repeat(20) + "2 2 5 5 5 5 5  5 5 2 2"))
  expect shown_map(tab) == drawn
  tab.click("Undo")
  expect shown_map(tab) == map_of(Draft()) and tab.is_disabled("Undo")
  tab.click("Redo")
  expect shown_map(tab) == drawn
}

test "a quick drag skips no square, edits each once, and goes on past those that are refused" {
  tab = open_draft(draft_of("x", 3, "5 1 5* 5 2o 5"))
  tab.click("Add rubble")
  drag_over(tab, "A1 F1 A1")
  expect shown_map(tab) == map_of(draft_of("x", 3, "5o 1 5* 5o 2o 5o"))
  expect refusal(tab)
    == "B1, E1 are unchanged, since no square can start dry. "
      + "C1 is unchanged, since no square can start with rubble on coral."
}

test "a drag ends when it's let go off the map, or undone, and a right click draws nothing" {
  tab = open_drawing()
  move_over(tab, "B1")
  tab.pointer_down()
  tab.point_at("A1", -60.0, 20.0)
  tab.pointer_up()
  move_over(tab, "C5")
  tab.pointer_down()
  move_over(tab, "E5")
  tab.press("z")
  move_over(tab, "G5")
  tab.pointer_up()
  tab.right_click("I7")
  expect shown_map(tab) == map_of(draft_of("x", 3, "2 2"))
}

test "Steps can be drawn by touch, on a phone either way up" {
  set_time_limit(120s)
  tab = open_page("/", size: each((390, 800), (844, 390)), has_touch: true)
  start_drawing(tab)
  tab.tap("Floor 2")
  tab.finger_down("C3", 15.0, 15.0)
  for square in ["C4", "D4", "D3"] { tab.finger_move(square, 15.0, 15.0) }
  tab.finger_up()
  for target in ["Floor 1", "E3", "E4", "Add rubble", "C3", "C4", "Add coral", "F4"] {
    tab.tap(target)
    expect refusal(tab) == ""
  }

  expect shown_map(tab) == map_of(steps())
  for _ in 0..6 { tab.tap("Undo") }
  expect shown_map(tab) == map_of(Draft())
}
