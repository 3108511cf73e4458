import test_tabs { open_tab }
import ./player { send, tally }

with test_tabs

test "two small swells wash the first reef's rubble onto its shoal" {
  tab = open_tab("/")
  expect tally(tab) == ["0 of 3 squares", "0 par 1", "0 of 3 rubble"]
  send(tab, "Small", "west")
  expect tally(tab) == ["0 of 3 squares", "1 par 1", "0 of 3 rubble"]
  send(tab, "Small", "west")
  expect tally(tab) == ["3 of 3 squares", "2 par 1", "0 of 3 rubble"]
}

test "rubble that's swept off the map is counted, and Undo brings it back" {
  tab = open_tab("/")

  // The heap on C3 goes south to C6, and then west over the edge.
  send(tab, "Large", "north")
  expect tally(tab) == ["0 of 3 squares", "1 par 1", "0 of 3 rubble"]
  send(tab, "Large", "east")
  expect tally(tab) == ["0 of 3 squares", "2 par 1", "1 of 3 rubble"]
  tab.click("Undo")
  expect tally(tab) == ["0 of 3 squares", "1 par 1", "0 of 3 rubble"]
}

test "Restart goes back to the start, and Redo replays the swells until a new one is sent" {
  tab = open_tab("/")
  expect tab.is_disabled("Undo") and tab.is_disabled("Redo") and tab.is_disabled("Restart")
  send(tab, "Small", "west")
  send(tab, "Small", "north")
  tab.click("Restart")
  expect tally(tab)[1] == "0 par 1" and tab.is_disabled("Undo")
  tab.click("Redo")
  expect tally(tab)[1] == "1 par 1" and tab.is_enabled("Redo")
  send(tab, "Small", "south")
  expect tab.is_disabled("Redo")
}
