import test_tabs { BrowserTab, css, open_tab, wait }
import ./player { send, tally }
import ./tabs { open_page }

with test_tabs

fn forecast(tab: BrowserTab) -> List<Text> { tab.texts(css(".forecast h3, .forecast p")) }

test "pointing at a swell shows its forecast, and doesn't send it" {
  tab = open_tab("/")
  expect forecast(tab) == ["Small swell from the west", "It would move 3 units of rubble."]
  tab.hover("Medium swell from the west")
  expect forecast(tab) == [
    "Medium swell from the west",
    "It would move 3 units of rubble, and grow the island to 3 squares.",
  ]
  tab.hover("Small swell from the east")
  expect forecast(tab) == ["Small swell from the east", "It would move no rubble."]
  expect tally(tab)[1] == "0 par 1"
}

test "the forecast warns of buried coral" {
  tab = open_tab("/")
  send(tab, "Small", "west")
  tab.hover("Large swell from the north")
  expect forecast(tab)[1] == "It would move 1 unit of rubble. It would bury the coral at D6!"
}

test "the forecast warns of lost land" {
  tab = open_tab("/")

  // This heaps two units on C4, which dries it.
  send(tab, "Small", "north")
  expect tally(tab)[0] == "1 of 3 squares"
  tab.hover("Medium swell from the west")
  expect forecast(tab)[1] == "It would move 3 units of rubble, and grow the island to 2 squares."
  tab.hover("Small swell from the west")
  expect forecast(tab)[1] == "It would move 2 units of rubble, and leave no dry land."
}

test "the forecast says when an island would shrink" {
  tab = open_tab("/")

  // These dry E4 and E5. A small swell from the south then throws E5's only unit onto E4.
  send(tab, "Small", "north")
  send(tab, "Medium", "west")
  expect tally(tab)[0] == "2 of 3 squares"
  tab.hover("Small swell from the south")
  expect forecast(tab)[1] == "It would move 1 unit of rubble, and shrink the island to 1 square."
}

test "the forecast counts the rubble that would leave the map" {
  tab = open_tab("/")
  send(tab, "Large", "north")
  tab.hover("Large swell from the east")
  expect forecast(tab)[1] == "It would move 1 unit of rubble, 1 off the map."
}

test "a first tap shows the forecast, and a second sends the swell" {
  tab = open_page("/", has_touch: true, frame_rate: 4)
  tab.tap("Large swell from the north")
  tab.tap("Small swell from the north")
  wait(3s)
  expect forecast(tab)[0] == "Small swell from the north" and tally(tab)[1] == "0 par 1"
  tab.tap("Small swell from the north")
  wait(3s)
  expect tally(tab)[1] == "1 par 1"
}

test "a touch that's interrupted sends nothing, and doesn't swallow the next press" {
  tab = open_page("/", has_touch: true, frame_rate: 4)
  tab.finger_down("Small swell from the north", 5.0, 5.0)
  tab.cancel_touch()
  wait(3s)
  expect tally(tab)[1] == "0 par 1"
  tab.press_in("Small swell from the north", "enter")
  wait(3s)
  expect tally(tab)[1] == "1 par 1"
}
