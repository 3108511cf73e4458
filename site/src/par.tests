// The par that a drawn reef's maker chooses.
import test_tabs { BrowserTab, css, role }
import ./address { address_of }
import ./collection { listed }
import ./drawer { map_of, name_and_goal, open_drawing, shown_map }
import ./player { heading, open_page, send_route, tally }
import ./rules/helpers { steps, steps_with_par }

with test_tabs

const from_win = "Par is its maker's shortest win, so you might beat it."
const chosen = "Its maker chose the par."

fn note(tab: BrowserTab) -> Text { tab.texts(css(".briefing p"))[0] }

test "the tally, the stars and the card use a chosen par, and hints follow the maker's win" {
  tab = open_page(address_of(steps_with_par(4), "W1 W1"))
  expect tally(tab)[1] == "0 par 4" and note(tab) == chosen
  tab.click("Hint")
  expect tab.texts(css(".advice")) == ["Try a small swell from the west. Then 1 more will do it."]
  for (wasted, stars, score) in [
    (5, 1, "Built in 7 swells. It can be done in 4."),
    (4, 2, "Built in 6 swells. It can be done in 4."),
    (2, 3, "Built in 4 swells, which is par."),
    (1, 3, "Built in 3 swells, which beats par!"),
  ] {
    send_route(tab, "E1 ".repeat(wasted) + "W1 W1")
    expect tab.is_visible(role(:img, "{stars} of 3 stars"))
    expect tab.texts(css(".ending p")) == [score]
    tab.click("Play again")
  }
}

test "a chosen par that's the length of the maker's win is described as that win" {
  tab = open_page(address_of(steps_with_par(2), "W1 W1"))
  expect tally(tab)[1] == "0 par 2" and note(tab) == from_win
}

test "addresses that differ only in par are one reef, with one best and one kept game" {
  (first, second) = (address_of(steps(), "W1 W1"), address_of(steps_with_par(4), "W1 W1"))
  tab = open_page(first)
  send_route(tab, "E1 E1 W1 W1")
  expect tab.is_visible(role(:img, "2 of 3 stars"))
  tab.visit(second)
  expect tally(tab)[1] == "0 par 4, best 4"
  send_route(tab, "W1")
  expect listed(tab) == ["Steps Best 4, par 4"]
  tab.click("Reefs")
  expect tab.count(css(".drawn .earned")) == 3
  tab.click("Close")
  tab.visit(first)
  expect tally(tab)[1] == "1 par 2, best 4"
}

// This is the very text that the page saved once Steps had been won by W1 W1 and shared.
test "a draft, win, list and address from before par could be chosen are as they were" {
  code = "hPEG3zAZfiPkWD8FBQUFBQUFBQUFBQUFBQUFBQUFBQwCAQUFBQUFBQwCAWkFBQUFBQUFBQUFBQUFBQUFBQUFBQUFBQUFBQUFBQVFU3RlcHMCQgkJ.3801275804"
  id = "05".repeat(20) + "0c0201" + "05".repeat(6) + "0c020169" + "05".repeat(30) + "02"
  deep = `{"floor":5,"rubble":0,"has_coral":false},`
  coral = `{"floor":5,"rubble":0,"has_coral":true},`
  stair = `{"floor":2,"rubble":1,"has_coral":false},{"floor":2,"rubble":0,"has_coral":false},`
    + `{"floor":1,"rubble":0,"has_coral":false},`
  squares = deep.repeat(20) + stair + deep.repeat(6) + stair + coral + deep.repeat(30)
  draft = `{"name":"Steps","design":{"squares":[` + squares[..squares.size - 1] + `],"goal":2}}`
  route = `[{"side":"west","size":"small"},{"side":"west","size":"small"}]`

  tab = open_drawing()
  tab.store(:local, "breakers-draft", draft)
  tab.store(:local, "breakers-draft-wins", `{"routes":{"` + id + `":` + route + `}}`)
  tab.store(
    :local,
    "breakers-drawn-list",
    `{"listings":[{"id":"` + id + `","code":"` + code + `"}]}`,
  )
  tab.reload()
  expect name_and_goal(tab) == ("Steps", "2") and shown_map(tab) == map_of(steps())
  expect tab.is_visible("It's ready to share. Your shortest win makes it par 2.")
  expect listed(tab) == ["Steps Par 2"]
  tab.click("Share")
  expect tab.value("Address").ends_with(address_of(steps(), "W1 W1"))
  tab.click("Close")
  expect listed(tab) == ["Steps Par 2"]

  tab.visit("/#drawn={code}")
  expect heading(tab) == "Drawn reef Steps" and shown_map(tab) == map_of(steps())
  expect tally(tab)[..2] == ["0 of 2 squares", "0 par 2"] and note(tab) == from_win
}
