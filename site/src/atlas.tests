// Choosing a reef in the Reefs dialog. collection.tests has its list of drawn reefs.
import test_tabs { css, open_tab, wait }
import ./player { choose_reef, heading, send, tally }

with test_tabs

test "a reef that's chosen starts afresh, even in the middle of a swell, and Back leaves it" {
  tab = open_tab("/")
  tab.click("Small swell from the west")
  choose_reef(tab, "5. Ring Reef")
  expect heading(tab) == "Reef 5 Ring Reef" and tab.count(css("dialog")) == 0
  wait(3s)
  expect tally(tab) == ["0 of 4 squares", "0 par 3", "0 of 12 rubble"] and tab.is_disabled("Undo")
  tab.back()
  expect heading(tab) == "Reef 1 First Light"
}

test "choosing the reef that's open keeps the game" {
  tab = open_tab("/")
  send(tab, "Small", "west")
  choose_reef(tab, "1. First Light")
  expect tally(tab)[1] == "1 par 1" and tab.count(css("dialog")) == 0
}
