// Drawing the draft by clicks and keys, with its Undo, Redo, Clear and Copy in.
import test_tabs
import ./drawer {
  map_of, name_and_goal, open_draft, open_drawing, refusal, start_drawing, status, use_on,
  win_trial,
}
import ./player { address_of, send_route, shown_map, tally }
import ./rules/helpers { draft_of, steps }
import ./saves { draft_key }
import ./tabs { open_page }

with test_tabs

test "the first draft is bare, what's clicked is drawn, and a reload keeps it" {
  tab = open_drawing()
  expect shown_map(tab) == map_of(draft_of("My Reef", 3, "5")) and tab.stored_keys(:local) == []
  use_on(tab, "Floor 2", "C3 C4 D3 D4")
  use_on(tab, "Floor 1", "E3 E4")
  use_on(tab, "Add rubble", "C3 C4 A1 A1")
  use_on(tab, "Add coral", "F4 I7")
  expect shown_map(tab)[0].starts_with("A1 3 deep, 2 rubble;")
  use_on(tab, "Remove rubble", "A1 A1")
  use_on(tab, "Remove coral", "I7")
  tab.reload()
  expect shown_map(tab) == map_of(steps()) and tab.stored_keys(:local) == [draft_key]
}

test "a refused edit names its square, says why, and isn't a step" {
  tab = open_draft(steps())
  for (tool, square, reason) in [
    ("Add rubble", "C3", "dry"),
    ("Add rubble", "E3", "dry"),
    ("Floor 1", "C4", "dry"),
    ("Add coral", "C4", "with rubble on coral"),
    ("Add rubble", "F4", "with rubble on coral"),
  ] {
    use_on(tab, tool, square)
    expect refusal(tab) == "{square} is unchanged, since no square can start {reason}."
    expect shown_map(tab) == map_of(steps()) and tab.is_disabled("Undo")
  }

  tab.click("A1")
  expect refusal(tab) == ""
}

test "a tool that changes nothing isn't refused, isn't a step, and keeps the win" {
  tab = open_draft(steps())
  win_trial(tab, "W2")
  tab.reload()
  for (tool, square) in [
    ("Add coral", "F4"),
    ("Floor 2", "C3"),
    ("Remove rubble", "D3"),
    ("Remove coral", "C3"),
  ] {
    use_on(tab, tool, square)
    expect shown_map(tab) == map_of(steps()) and refusal(tab) == "" and tab.is_disabled("Undo")
    expect status(tab) == "It's ready to share. Your shortest win makes it par 1."
  }
}

test "Undo and Redo step through the edits, and one that changes nothing leaves Redo" {
  tab = open_drawing()
  use_on(tab, "Floor 3", "A1 B1")
  tab.click("Undo")
  expect shown_map(tab) == map_of(draft_of("x", 3, "3"))
  tab.click("A1")
  tab.click("Redo")
  expect shown_map(tab) == map_of(draft_of("x", 3, "3 3"))
  for _ in 0..2 { tab.press("z") }
  expect shown_map(tab) == map_of(Draft()) and tab.is_disabled("Undo")
  tab.click("C1")
  tab.press("y")
  expect shown_map(tab) == map_of(draft_of("x", 3, "5 5 3")) and tab.is_disabled("Redo")
}

test "two tabs draw on the one draft, and neither can undo the other's work" {
  (first, second) = (open_drawing(), open_drawing())
  use_on(first, "Floor 1", "A1")
  use_on(second, "Floor 4", "B1")
  expect first.is_disabled("Undo")
  first.press("z")
  first.click("C1")
  for tab in [first, second] { expect shown_map(tab) == map_of(draft_of("x", 3, "1 4 1")) }
}

test "Steps can be drawn by keys alone" {
  tab = open_drawing()
  keys = "1 enter up space 2 left enter down enter left enter up enter r enter down enter "
    + "right enter shift+r enter c right enter shift+c enter c right enter"
  for key in keys.words() { tab.press(key) }
  expect shown_map(tab) == map_of(steps())
  for key in "up left ".repeat(9).words() { tab.press(key) }
  expect tab.is_focused("A1")
}

test "a clear is one step" {
  tab = open_draft(steps())
  tab.click("Clear")
  expect name_and_goal(tab) == ("My Reef", "3") and shown_map(tab) == map_of(Draft())
  tab.click("Undo")
  expect name_and_goal(tab) == ("Steps", "2") and shown_map(tab) == map_of(steps())
}

test "a copy is of the reef's start, is one step, and leaves that reef's game alone" {
  tab = open_page("/?reef=12")
  start = shown_map(tab)
  send_route(tab, "N3 E2")
  start_drawing(tab)
  tab.click("Copy in Tern Atoll")
  expect name_and_goal(tab) == ("Tern Atoll", "7") and shown_map(tab) == start
  for key in ["r", "z", "z"] { tab.press(key) }
  expect name_and_goal(tab) == ("My Reef", "3") and shown_map(tab) == map_of(Draft())
  tab.back()
  expect tally(tab)[1] == "2 par 6"
}

test "a drawn reef can be copied too, even after a reload" {
  tab = open_page(address_of(steps(), "W2"))
  start_drawing(tab)
  tab.reload()
  tab.click("Copy in Steps")
  expect name_and_goal(tab) == ("Steps", "2") and shown_map(tab) == map_of(steps())
}
