import test_tabs { css }
import ./player { address_of, heading, listed, send_route, tally }
import ./rules/charts { charts }
import ./rules/draft { Draft }
import ./rules/helpers { steps }
import ./tabs { open_page }

with test_tabs

test "a reef is listed once, as it was at its last swell, and removing it keeps its best and game" {
  (first, second) = (address_of(steps(), "W1 W1"), address_of(steps(name: "Stairs"), "W2"))
  tab = open_page(first)
  expect listed(tab) == []
  send_route(tab, "E1 E1 W1 W1")
  tab.visit(second)
  expect listed(tab) == ["Steps Best 4, par 2"]
  send_route(tab, "W1")
  expect listed(tab) == ["Stairs Best 4, par 1"]
  tab.click("Reefs")
  expect tab.count(css(".drawn .earned")) == 1
  expect tab.texts(css("[aria-current] strong")) == ["Stairs"]
  tab.click("Remove Stairs")
  tab.click("Close")
  tab.visit(first)
  expect tally(tab)[1] == "1 par 2, best 4"
  for key in ["z", "y"] { tab.press(key) }
  expect listed(tab) == []
}

test "the latest reef is first, whichever tab played it, and its link opens it" {
  first = open_page(address_of(steps(), "W1 W1"))
  second = open_page(address_of(Draft.copy_of(charts[0]), "W2"))
  for tab in [first, second] { tab.click("Small swell from the west") }
  expect listed(first) == ["First Light Par 1", "Steps Par 2"]
  for tab in [second, first] { tab.press_in("Small swell from the west", "enter") }
  expect listed(second) == ["Steps Best 2, par 2", "First Light Best 2, par 1"]
  second.visit("/?reef=5")
  second.click("Reefs")
  second.click(css(".drawn strong", text: "Steps"))
  expect heading(second) == "Drawn reef Steps" and second.address() == first.address()
  second.back()
  expect heading(second) == "Reef 5 Ring Reef"
}

test "a listing that can't be read is left out, and harms no other" {
  tab = open_page(address_of(steps(), "W2"))
  tab.store(:local, "breakers-drawn-list", `{"listings":[{"id":"05","code":"nonsense"}]}`)
  send_route(tab, "E1")
  expect listed(tab) == ["Steps Par 1"]
}
