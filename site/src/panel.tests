import test_tabs { css, open_tab, wait }
import ./player { card, choose_reef, send, send_all, send_route, shown_hint, tally }
import ./rules/notation { read_route }
import ./tabs { open_page }

with test_tabs

test "a hint names a swell and aims it, without sending it" {
  tab = open_tab("/?reef=2")
  tab.click("Hint")
  expect shown_hint(tab) == "Try a small swell from the south. Then 1 more will do it."
  expect tab.is_focused("Small swell from the south") and tally(tab)[1] == "0 par 2"
  tab.press("enter")
  expect tab.count(css(".advice")) == 0 and tab.is_disabled("Hint")
  wait(3s)
  tab.click("Hint")
  expect shown_hint(tab) == "Try a medium swell from the west. That finishes the island."
  tab.click("Undo")
  expect tab.count(css(".advice, .hinted")) == 0
}

test "a hint says how far to go back when too much rubble is gone" {
  tab = open_tab("/")
  send(tab, "Large", "north")
  send(tab, "Large", "east")
  tab.click("Hint")
  expect shown_hint(tab) == "No way on is in sight. Undo 2 swells, and ask again."
}

test "the hints finish the last reef in par" {
  tab = open_page("/?reef=12", frame_rate: 2)
  for _ in 0..6 {
    tab.click("Hint")
    tab.click(css(".hinted"))
    wait(3s)
  }

  expect card(tab) == "Built in 6 swells, which is par."
}

test "a hint's route isn't carried over to another reef" {
  tab = open_tab("/")
  send(tab, "Small", "west")
  tab.click("Hint")
  choose_reef(tab, "2. Two Winds")
  send(tab, "Small", "west")
  tab.click("Hint")
  expect shown_hint(tab) != "Try a small swell from the west. That finishes the island."
}

test "the tally gives the best beside par, from when the ending appears" {
  tab = open_page("/?reef=13")
  for (opening, before, after) in [
    ("N1 N2 E2", "3 par 3", "4 par 3, best 4"),
    ("N2 E2", "2 par 3, best 4", "3 par 3, best 3"),
  ] {
    tab.reload()
    send_route(tab, opening)
    tab.click("Small swell from the south")
    while tab.count(css(".ending")) == 0 {
      expect tally(tab)[1] == before
      wait(50ms)
    }

    expect tally(tab)[1] == after
  }

  tab.click("Undo")
  tab.reload()
  expect tally(tab)[..2] == ["5 of 6 squares", "2 par 3, best 3"]
}

test "a finished reef opens fresh with its own best, which a longer game doesn't change" {
  (number, route, par) = each((1, "W1 W1", 1), (13, "N1 N2 E2 S1", 3))
  swells = read_route(route)
  tab = open_page("/?reef={number}")
  send_all(tab, swells)
  tab.reload()
  expect tally(tab)[1] == "0 par {par}, best {swells.size}"
  send_all(tab, read_route("E1") + swells)
  expect tab.is_visible("Next reef")
    and tally(tab)[1] == "{swells.size + 1} par {par}, best {swells.size}"
  tab.click("Next reef")
  expect not tab.has_text(css(".tally"), "best")
}
