import test_tabs { css, open_tab, wait }
import ./player { card, tally }
import ./tabs { open_page }

with test_tabs

test "two reefs can be played by the keyboard alone" {
  tab = open_tab("/")
  for key in ["2", "enter"] { tab.press(key) }
  wait(3s)
  expect tab.is_focused("Next reef")
  tab.press("enter")
  wait(1s)
  for key in ["down", "space"] { tab.press(key) }
  wait(3s)
  for key in ["left", "2", "enter"] { tab.press(key) }
  wait(3s)
  expect card(tab) == "Built in 2 swells, which is par."
}

test "each key does what the help says" {
  tab = open_tab("/?reef=5")
  for (key, aim) in [
    ("up", "Small swell from the north"),
    ("3", "Large swell from the north"),
    ("right", "Large swell from the east"),
    ("1", "Small swell from the east"),
    ("h", "Large swell from the north"),
  ] {
    tab.press(key)
    expect tab.texts(css(".forecast h3")) == [aim] and tab.is_focused(aim)
  }

  tab.press("enter")
  wait(3s)
  for (key, swells) in [("z", "0 par 3"), ("y", "1 par 3"), ("r", "0 par 3")] {
    tab.press(key)
    expect tally(tab)[1] == swells
  }
}

test "a route that's typed quickly loses no swell" {
  tab = open_tab("/?reef=2")
  for key in ["down", "enter", "left", "2", "enter"] {
    tab.press(key)
    wait(120ms)
  }

  wait(3s)
  expect tally(tab)[..2] == ["3 of 3 squares", "2 par 2, best 2"]
}

// Stet's runtime sees to this.
test "holding Enter down sends one swell, and doesn't go on to press the ending's button" {
  (size, island, swells) =
    each(("1", "0 of 3 squares", "1 par 1"), ("2", "3 of 3 squares", "1 par 1, best 1"))
  tab = open_page("/?reef=1")
  tab.press(size)
  tab.key_down("enter")
  for _ in 0..8 {
    wait(500ms)
    tab.key_repeat("enter")
  }

  tab.key_up("enter")
  expect tab.address() == "/?reef=1" and tally(tab)[..2] == [island, swells]
}
