// The bests that the browser saves.
import test_tabs { BrowserTab, css, open_tab }
import ./drawer { map_of, name_and_goal, open_drawing, start_drawing, use_on }
import ./player {
  address_of, heading, listed, results, send, send_all, send_route, shown_map, tally,
}
import ./rules/helpers { draft_of, steps }
import ./rules/uncharted { ReefNumber, chart_for }
import ./saves { draft_key, logbook_key, saved_logbook, steps_id }
import ./tabs { open_page }

with test_tabs

fn finish_in_par(tab: BrowserTab, number: ReefNumber) {
  tab.visit("/?reef={number}")
  send_all(tab, chart_for(number).route)
}

test "a win is saved under its reef's number, whether that's charted or not" {
  number = ReefNumber(each(2, 12, 13, 14, 100, 65_537, 999_999))
  tab = open_page("/")
  finish_in_par(tab, number)
  expect saved_logbook(tab) == "\{\"fewest_swells\":[[{number},{chart_for(number).par()}]]}"
}

test "charted and uncharted results are kept side by side, from one visit to the next" {
  tab = open_page("/")
  for number in [13, 12, 999_999, 1] { finish_in_par(tab, ReefNumber(number)) }
  expect saved_logbook(tab) == `{"fewest_swells":[[13,3],[12,6],[999999,4],[1,1]]}`
}

test "an uncharted reef's best is improved by a shorter game, and outlasts a longer one" {
  tab = open_page("/?reef=13")
  for (route, best) in [("N1 N2 E2 S1", 4), ("N2 E2 S1", 3), ("E1 N2 E2 S1", 3)] {
    send_route(tab, route)
    expect saved_logbook(tab) == "\{\"fewest_swells\":[[13,{best}]]}"
    tab.click("Play again")
  }
}

test "a swell that finishes the island but buries coral saves no result" {
  tab = open_tab("/?reef=3")
  send_route(tab, "W3 E1")
  expect tab.is_visible("The coral is buried") and tally(tab)[0] == "3 of 3 squares"
  expect saved_logbook(tab) is none
}

test "a win that can't be saved is reported, and is saved with the next one" {
  tab = open_tab("/")
  tab.set_storage_full(true)
  send_route(tab, "W2")
  expect tab.is_visible("Your changes couldn't be saved on this device.")
  tab.set_storage_full(false)
  tab.click("Next reef")
  send_route(tab, "S1 W2")
  expect saved_logbook(tab) == `{"fewest_swells":[[1,1],[2,2]]}`
}

test "the best result is kept, and a later visit opens the first unfinished reef" {
  tab = open_tab("/")
  for _ in 0..2 { send(tab, "Small", "west") }
  expect results(tab)[..2] == ["Best 2, par 1", "Par 2"]
  tab.click("Reefs")
  expect tab.count(css(".atlas .earned")) == 2
  tab.click("Close")
  tab.click("Play again")
  send(tab, "Medium", "west")
  tab.click("Play again")
  for _ in 0..2 { send(tab, "Small", "west") }
  tab.visit("/")
  expect heading(tab) == "Reef 2 Two Winds" and results(tab)[0] == "Best 1, par 1"
}

test "a game that buried coral isn't recorded" {
  tab = open_tab("/")
  send(tab, "Small", "west")
  send(tab, "Large", "north")
  expect results(tab)[0] == "Par 1"
}

test "two tabs that play at once keep each other's results" {
  (first, second) = (open_tab("/?reef=1"), open_tab("/?reef=2"))
  send(second, "Small", "south")
  first.click("Medium swell from the west")
  send(second, "Medium", "west")
  expect results(first)[..3] == ["Best 1, par 1", "Best 2, par 2", "Par 2"]
  second.click("Next reef")
  expect heading(second) == "Reef 3 Coral Garden"
}

test "a logbook that an earlier visit saved is read" {
  tab = open_page("/", stored: [(logbook_key, `{"fewest_swells":[[2,3],[1,4],[500,6]]}`)])
  expect heading(tab) == "Reef 3 Coral Garden"
  expect results(tab)[..3] == ["Best 4, par 1", "Best 3, par 2", "Par 2"]
}

// Each differs from the last test's logbook only in reef 1's result.
test "a logbook with a bad number is set aside, and a new one is begun" {
  damaged = `{"fewest_swells":[[2,3],[1,` + each("-4", "0", "2.5", "1e30", "null") + `],[500,6]]}`
  tab = open_page("/", stored: [(logbook_key, damaged)])
  expect heading(tab) == "Reef 1 First Light" and results(tab)[..2] == ["Par 1", "Par 2"]
  send(tab, "Medium", "west")
  expect saved_logbook(tab) == `{"fewest_swells":[[1,1]]}`
  expect tab.stored(:local, "breakers-logbook.unread") == damaged
}

test "drawn reefs' bests that can't be read are set aside, as are a draft and a list" {
  storage_keys: List<Text> = [draft_key, "breakers-drawn-list", "breakers-drawn-bests"]
  tab = open_page("/?reef=1&draft=drawing", stored: storage_keys.map(it => (it, "nonsense")))
  expect name_and_goal(tab) == ("My Reef", "3")
  tab.click("A1")
  tab.reload()
  expect shown_map(tab) == map_of(draft_of("x", 3, "2"))
  tab.visit(address_of(steps(), "W1 W1"))
  send_route(tab, "W2")
  tab.reload()
  expect listed(tab) == ["Steps Best 1, par 2"]
  for storage_key in storage_keys {
    expect tab.stored(:local, "{storage_key}.unread") == "nonsense"
  }
}

test "a drawn reef's best and game that an earlier visit saved are read" {
  tab = open_page("/")
  tab.store(:local, "breakers-drawn-bests", `{"fewest_swells":{"` + steps_id + `":5}}`)
  tab.store(:local, "breakers-game-drawn-{steps_id}", `{"swells":[{"side":"west","size":"small"}]}`)
  tab.visit(address_of(steps(), "W2"))
  expect tally(tab)[1] == "1 par 1, best 5"
}

test "old results, kept games and the draft all outlast a win on someone else's reef" {
  tab = open_drawing()
  tab.store(:local, logbook_key, `{"fewest_swells":[[13,4]]}`)
  tab.store(
    :local,
    "breakers-game-12",
    `{"swells":[{"side":"north","size":"large"},{"side":"east","size":"medium"}]}`,
  )
  use_on(tab, "Add coral", "A1")
  tab.visit(address_of(steps(), "W1 W1"))
  send_route(tab, "W2")
  expect tally(tab)[1] == "1 par 2, best 1"
  tab.visit("/?reef=13")
  expect tally(tab)[1] == "0 par 3, best 4"
  tab.visit("/?reef=12")
  expect tally(tab)[..2] == ["1 of 7 squares", "2 par 6"]
  start_drawing(tab)
  expect shown_map(tab) == map_of(draft_of("x", 3, "5*"))
}
