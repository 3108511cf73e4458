// The page as a whole.
import test_tabs
import ./drawer { share_with_friend, start_drawing, use_on }
import ./player { card, heading, send_route, tally }
import ./tabs { open_page }

with test_tabs

test "README.md's examples run as they're shown, from a first win to a shared reef" {
  tab = open_page("/?reef=1")
  expect heading(tab) == "Reef 1 First Light" and tally(tab)[0] == "0 of 3 squares"
  tab.hover("Medium swell from the west")
  expect tab.is_visible("It would move 3 units of rubble, and grow the island to 3 squares.")
  send_route(tab, "W2")
  expect card(tab) == "Built in 1 swell, which is par."

  start_drawing(tab)
  tab.type("Goal", "1")
  use_on(tab, "Floor 2", "C3")
  use_on(tab, "Floor 1", "D3")
  use_on(tab, "Add rubble", "C3")
  tab.click("Try it")
  send_route(tab, "W1")
  expect card(tab) == "Built in 1 swell. It's ready to share."
  friend = share_with_friend(tab)
  expect heading(friend) == "Drawn reef My Reef" and tally(friend)[1] == "0 par 1"
}

test "random play never panics" {
  set_time_limit(120s)
  tab = open_page("/?reef={each(1, 9, 500)}")
  tab.run_random_steps(60)
}

test "random drawing never panics" {
  set_time_limit(120s)
  tab = open_page("/?reef=1&draft=drawing")
  tab.run_random_steps(60)
}
