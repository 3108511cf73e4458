// The par that a drawn reef's maker chooses.
import test_tabs { BrowserTab, css }
import ./collection { listed }
import ./drawer { map_of, name_and_goal, open_drawing, shown_map }
import ./player { heading, tally }
import ./rules/helpers { steps }

with test_tabs

const from_win = "Par is its maker's shortest win, so you might beat it."

fn note(tab: BrowserTab) -> Text { tab.texts(css(".briefing p"))[0] }

// This is the very text that the page saved once Steps had been won by W1 W1 and shared.
test "a draft, win, list and address from before par could be chosen are as they were" {
  code = "hPEG3zAZfiPkWD8FBQUFBQUFBQUFBQUFBQUFBQUFBQwCAQUFBQUFBQwCAWkFBQUFBQUFBQUFBQUFBQUFBQUFBQUFBQUFBQUFBQVFU3RlcHMCQgkJ.3801275804"
  id = "05".repeat(20) + "0c0201" + "05".repeat(6) + "0c020169" + "05".repeat(30) + "02"
  deep = `{"floor":5,"rubble":0,"has_coral":false},`
  coral = `{"floor":5,"rubble":0,"has_coral":true},`
  stair = `{"floor":2,"rubble":1,"has_coral":false},{"floor":2,"rubble":0,"has_coral":false},`
    + `{"floor":1,"rubble":0,"has_coral":false},`
  squares = deep.repeat(20) + stair + deep.repeat(6) + stair + coral + deep.repeat(30)
  draft = `{"name":"Steps","design":{"squares":[` + squares[..squares.size - 1] + `],"goal":2}}`
  route = `[{"side":"west","size":"small"},{"side":"west","size":"small"}]`

  tab = open_drawing()
  tab.store(:local, "breakers-draft", draft)
  tab.store(:local, "breakers-draft-wins", `{"routes":{"` + id + `":` + route + `}}`)
  tab.store(
    :local,
    "breakers-drawn-list",
    `{"listings":[{"id":"` + id + `","code":"` + code + `"}]}`,
  )
  tab.reload()
  expect name_and_goal(tab) == ("Steps", "2") and shown_map(tab) == map_of(steps())
  expect tab.is_visible("It's ready to share. Your shortest win makes it par 2.")
  expect listed(tab) == ["Steps Par 2"]
  tab.click("Share")
  expect tab.value("Address").ends_with("/#drawn={code}")
  tab.click("Close")

  tab.visit("/#drawn={code}")
  expect heading(tab) == "Drawn reef Steps" and shown_map(tab) == map_of(steps())
  expect tally(tab)[..2] == ["0 of 2 squares", "0 par 2"] and note(tab) == from_win
}
