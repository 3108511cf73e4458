import test_tabs { css, open_tab, wait }
import ./player { choose_reef, heading, results, rows_of, send, shown_map, tally }
import ./rules/uncharted { chart_for }
import ./saves { logbook_key, saved_logbook }
import ./tabs { open_page }

with test_tabs

test "a reef that's chosen starts afresh, even in the middle of a swell, and Back leaves it" {
  tab = open_tab("/")
  tab.click("Small swell from the west")
  choose_reef(tab, "5. Ring Reef")
  expect heading(tab) == "Reef 5 Ring Reef" and tab.count(css("dialog")) == 0
  wait(3s)
  expect tally(tab) == ["0 of 4 squares", "0 par 3", "0 of 12 rubble"] and tab.is_disabled("Undo")
  tab.back()
  expect heading(tab) == "Reef 1 First Light"
}

test "choosing the reef that's open keeps the game" {
  tab = open_tab("/")
  send(tab, "Small", "west")
  choose_reef(tab, "1. First Light")
  expect tally(tab)[1] == "1 par 1" and tab.count(css("dialog")) == 0
}

test "the best result is kept, and a later visit opens the first unfinished reef" {
  tab = open_tab("/")
  for _ in 0..2 { send(tab, "Small", "west") }
  expect results(tab)[..2] == ["Best 2, par 1", "Par 2"]
  tab.click("Reefs")
  expect tab.count(css(".atlas .earned")) == 2
  tab.click("Close")
  tab.click("Play again")
  send(tab, "Medium", "west")
  tab.click("Play again")
  for _ in 0..2 { send(tab, "Small", "west") }
  tab.visit("/")
  expect heading(tab) == "Reef 2 Two Winds" and results(tab)[0] == "Best 1, par 1"
}

test "a game that buried coral isn't recorded" {
  tab = open_tab("/")
  send(tab, "Small", "west")
  send(tab, "Large", "north")
  expect results(tab)[0] == "Par 1"
}

test "two tabs that play at once keep each other's results" {
  (first, second) = (open_tab("/?reef=1"), open_tab("/?reef=2"))
  send(second, "Small", "south")
  first.click("Medium swell from the west")
  send(second, "Medium", "west")
  expect results(first)[..3] == ["Best 1, par 1", "Best 2, par 2", "Par 2"]
  second.click("Next reef")
  expect heading(second) == "Reef 3 Coral Garden"
}

test "a logbook that an earlier visit saved is read" {
  tab = open_page("/", stored: [(logbook_key, `{"fewest_swells":[[2,3],[1,4],[500,6]]}`)])
  expect heading(tab) == "Reef 3 Coral Garden"
  expect results(tab)[..3] == ["Best 4, par 1", "Best 3, par 2", "Par 2"]
}

// Each differs from the last test's logbook only in reef 1's result.
test "a logbook with a bad number is set aside, and a new one is begun" {
  damaged = `{"fewest_swells":[[2,3],[1,` + each("-4", "0", "2.5", "1e30", "null") + `],[500,6]]}`
  tab = open_page("/", stored: [(logbook_key, damaged)])
  expect heading(tab) == "Reef 1 First Light" and results(tab)[..2] == ["Par 1", "Par 2"]
  send(tab, "Medium", "west")
  expect saved_logbook(tab) == `{"fewest_swells":[[1,1]]}`
  expect tab.stored(:local, "breakers-logbook.unread") == damaged
}

test "an address that makes no sense, and a logbook of the wrong shape, lead to the first reef" {
  tab = open_page("/", stored: [(logbook_key, `{"fewest_swells":{"1":-4}}`)])
  for reef in ["0", "-3", "tern", "99999999999999999999", "1000000"] {
    tab.visit("/?reef={reef}")
    expect heading(tab) == "Reef 1 First Light"
  }
}

test "an uncharted reef can be shared by its address, and finished" {
  tab = open_page("/", frame_rate: 2)
  tab.click("Reefs")
  tab.click("Find an uncharted reef")
  expect heading(tab) != "Reef 1 First Light"
  friend = open_tab(tab.address(), browser: "friend")
  expect heading(friend) == heading(tab) and tally(friend) == tally(tab)
  friend.close()
  while tab.is_enabled("Hint") {
    tab.click("Hint")
    tab.click(css(".hinted"))
    wait(3s)
  }

  expect tab.has_text(css(".ending p"), "which is par.")
}

// published.tests pins the reefs as native code grows them, and the page grows them in JavaScript.
test "an address opens the reef that's published under its number" {
  number = each(1, 12, 13, 93, 1252, 1388, 999_999)
  chart = chart_for(number)
  tab = open_tab("/?reef={number}")
  expect heading(tab) == "Reef {number} {chart.name}"
  expect tally(tab)[..2] == ["0 of {chart.goal} squares", "0 par {chart.par()}"]
  expect shown_map(tab) == rows_of(chart.reef)
}
