import test_tabs { open_tab, wait }
import ./player { send, tally }
import ./tabs { open_page }

with test_tabs

test "two small swells wash the first reef's rubble onto its shoal" {
  tab = open_tab("/")
  expect tally(tab) == ["0 of 3 squares", "0 par 1", "0 of 3 rubble"]
  send(tab, "Small", "west")
  expect tally(tab) == ["0 of 3 squares", "1 par 1", "0 of 3 rubble"]
  send(tab, "Small", "west")
  expect tally(tab) == ["3 of 3 squares", "2 par 1, best 2", "0 of 3 rubble"]
}

test "rubble that's swept off the map is counted, and Undo brings it back" {
  tab = open_tab("/")

  // The heap on C3 goes south to C6, and then west over the edge.
  send(tab, "Large", "north")
  expect tally(tab) == ["0 of 3 squares", "1 par 1", "0 of 3 rubble"]
  send(tab, "Large", "east")
  expect tally(tab) == ["0 of 3 squares", "2 par 1", "1 of 3 rubble"]
  tab.click("Undo")
  expect tally(tab) == ["0 of 3 squares", "1 par 1", "0 of 3 rubble"]
}

test "Restart goes back to the start, and Redo replays the swells until a new one is sent" {
  tab = open_tab("/")
  expect tab.is_disabled("Undo") and tab.is_disabled("Redo") and tab.is_disabled("Restart")
  send(tab, "Small", "west")
  send(tab, "Small", "north")
  tab.click("Restart")
  expect tally(tab)[1] == "0 par 1" and tab.is_disabled("Undo")
  tab.click("Redo")
  expect tally(tab)[1] == "1 par 1" and tab.is_enabled("Redo")
  send(tab, "Small", "south")
  expect tab.is_disabled("Redo")
}

test "the tally waits for the wave to pass" {
  tab = open_tab("/")
  tab.click("Medium swell from the west")
  wait(500ms)
  expect tab.is_visible("Here it comes…") and tally(tab)[0] == "0 of 3 squares"
  wait(2s)
  expect not tab.is_visible("Here it comes…") and tally(tab)[0] == "3 of 3 squares"
}

test "a double click sends one swell, but a later click needn't wait for the wave" {
  tab = open_tab("/")
  tab.double_click("Small swell from the west")
  wait(600ms)
  send(tab, "Small", "west")
  expect tally(tab)[..2] == ["3 of 3 squares", "2 par 1, best 2"]
}

test "Undo calls back a swell that's still rolling" {
  tab = open_tab("/")
  tab.click("Medium swell from the west")
  wait(800ms)
  tab.click("Undo")
  expect not tab.is_visible("Here it comes…")
  wait(3s)

  // That swell would have won, and a win is saved as it's sent.
  expect tally(tab)[..2] == ["0 of 3 squares", "0 par 1, best 1"]
}

test "with reduced motion, a swell takes effect at once" {
  tab = open_page("/", is_still: true)
  tab.click("Medium swell from the west")
  expect tally(tab)[0] == "3 of 3 squares"
}

test "random play never panics" {
  set_time_limit(120s)
  tab = open_page("/?reef={each(1, 9, 500)}")
  tab.run_random_steps(60)
}

test "random drawing never panics" {
  set_time_limit(120s)
  tab = open_page("/?reef=1&draft=drawing")
  tab.run_random_steps(60)
}
