import test_tabs { BrowserTab, open_tab }
import ./player { send_all, send_route, tally }
import ./rules/uncharted { ReefNumber, chart_for }
import ./saves { saved_logbook }
import ./tabs { open_page }

with test_tabs

fn finish_in_par(tab: BrowserTab, number: ReefNumber) {
  tab.visit("/?reef={number}")
  send_all(tab, chart_for(number).route)
}

test "a win is saved under its reef's number, whether that's charted or not" {
  number = ReefNumber(each(2, 12, 13, 14, 100, 65_537, 999_999))
  tab = open_page("/")
  finish_in_par(tab, number)
  expect saved_logbook(tab) == "\{\"fewest_swells\":[[{number},{chart_for(number).par()}]]}"
}

test "charted and uncharted results are kept side by side, from one visit to the next" {
  tab = open_page("/")
  for number in [13, 12, 999_999, 1] { finish_in_par(tab, ReefNumber(number)) }
  expect saved_logbook(tab) == `{"fewest_swells":[[13,3],[12,6],[999999,4],[1,1]]}`
}

test "an uncharted reef's best is improved by a shorter game, and outlasts a longer one" {
  tab = open_page("/?reef=13")
  for (route, best) in [("N1 N2 E2 S1", 4), ("N2 E2 S1", 3), ("E1 N2 E2 S1", 3)] {
    send_route(tab, route)
    expect saved_logbook(tab) == "\{\"fewest_swells\":[[13,{best}]]}"
    tab.click("Play again")
  }
}

test "a swell that finishes the island but buries coral saves no result" {
  tab = open_tab("/?reef=3")
  send_route(tab, "W3 E1")
  expect tab.is_visible("The coral is buried") and tally(tab)[0] == "3 of 3 squares"
  expect saved_logbook(tab) is none
}

test "a win that can't be saved is reported, and is saved with the next one" {
  tab = open_tab("/")
  tab.set_storage_full(true)
  send_route(tab, "W2")
  expect tab.is_visible("Your changes couldn't be saved on this device.")
  tab.set_storage_full(false)
  tab.click("Next reef")
  send_route(tab, "S1 W2")
  expect saved_logbook(tab) == `{"fewest_swells":[[1,1],[2,2]]}`
}
