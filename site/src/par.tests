// What a par that its maker chooses does to a drawn reef. typing.tests has the field itself.
import test_tabs { css, role }
import ./drawer {
  map_of, name_and_goal, open_draft, open_drawing, share_with_friend, start_drawing, status,
  type_and_enter, use_on, win_trial,
}
import ./player {
  address_of, card, heading, listed, note, send_route, shown_hint, shown_map, tally,
}
import ./rules/helpers { steps, steps_with_par }
import ./saves { draft_key, steps_id }
import ./tabs { open_page }

with test_tabs

const from_win = "Par is its maker's shortest win, so you might beat it."
const chosen = "Its maker chose the par."

test "the drawing screen and the Share dialog give the par that a friend gets" {
  tab = open_draft(steps())
  win_trial(tab, "W1 W1")
  expect tab.value("Par") == ""
  tab.type("Par", "4")
  expect status(tab) == "It's ready to share, with par 4. Your shortest win is 2 swells."
  tab.click("Share")
  expect tab.texts(css("dialog p"))[0].ends_with("your par of 4.")
  tab.click("Close")
  friend = share_with_friend(tab)
  expect tally(friend)[1] == "0 par 4" and note(friend) == chosen
  expect listed(tab) == ["Steps Par 4"]
}

test "a par outlasts trials, edits and reloads, and an empty one is the shortest win" {
  tab = open_draft(steps())
  tab.type("Par", "5")
  expect tab.is_disabled("Share")
  expect status(tab) == "To share it, first win a trial in at most 5 swells."
  tab.click("Try it")
  expect tally(tab)[1] == "0"
  send_route(tab, "W1 W1")
  expect card(tab) == "Built in 2 swells. It's ready to share."
  expect tab.count(css(".stars")) == 0 and tally(share_with_friend(tab))[1] == "0 par 5"
  tab.click("Back to drawing")
  expect status(tab) == "It's ready to share, with par 5. Your shortest win is 2 swells."
  win_trial(tab, "W2")
  for (field, text) in [("Name", "Stairs"), ("Goal", "3"), ("Goal", "2")] {
    tab.type(field, text)
    tab.reload()
    expect tab.value("Par") == "5"
  }

  expect status(tab) == "It's ready to share, with par 5. Your shortest win is 1 swell."
  tab.type("Par", each("", " "))
  expect status(tab) == "It's ready to share. Your shortest win makes it par 1."
  friend = share_with_friend(tab)
  expect tally(friend)[1] == "0 par 1" and note(friend) == from_win
}

test "an edit to the map keeps the par, and Clear and Copy in empty it" {
  tab = open_draft(steps())
  win_trial(tab, "W1 W1")
  tab.type("Par", "6")
  use_on(tab, "Add coral", "D4")
  edited = shown_map(tab)
  expect tab.is_disabled("Share") and tab.value("Par") == "6"
  win_trial(tab, "W2")
  expect status(tab) == "It's ready to share, with par 6. Your shortest win is 1 swell."
  tab.click("Clear")
  expect tab.value("Par") == ""
  tab.click("Undo")
  expect tab.value("Par") == "6" and shown_map(tab) == edited
  tab.click("Share")
  tab.click("Open it")
  expect tally(tab)[1] == "0 par 6"
  start_drawing(tab)
  tab.click("Copy in Steps")
  expect tab.value("Par") == "" and shown_map(tab) == edited
}

test "a par below the shortest win can't be shared until it's been made, and loses no win" {
  tab = open_draft(steps())
  tab.type("Par", "1")
  tab.click("Try it")
  send_route(tab, "E1 W1 W1")
  expect card(tab) == "Built in 3 swells. To share it, win in 1 or raise the par."
  expect not tab.is_visible("Share")
  tab.click("Play again")
  tab.click("Hint")
  expect shown_hint(tab) == "Try a small swell from the east. Then 2 more will do it."
  tab.click("Back to drawing")
  type_and_enter(tab, "Par", "3")
  expect not tab.is_disabled("Share")
  expect status(tab) == "It's ready to share, with par 3. Your shortest win is 3 swells."
  type_and_enter(tab, "Par", "2")
  tab.reload()
  expect tab.is_disabled("Share") and tab.value("Par") == "2"
  expect status(tab) == "Your shortest win is 3 swells. To share it, win in 2 or raise the par."
  win_trial(tab, "W1 W1")
  expect tally(share_with_friend(tab))[1] == "0 par 2"
}

test "once a par has been made, a longer win is ready to share too" {
  tab = open_draft(steps_with_par(1))
  tab.click("Try it")
  send_route(tab, "W2")
  tab.click("Play again")
  send_route(tab, "W1 W1")
  expect card(tab) == "Built in 2 swells. It's ready to share."
  friend = share_with_friend(tab)
  expect heading(friend) == "Drawn reef Steps" and tally(friend)[1] == "0 par 1"
}

test "two tabs share the one par, and a win in one counts under the other's par" {
  (first, second) = (open_draft(steps_with_par(1)), open_drawing())
  first.click("Try it")
  second.type("Par", "4")
  send_route(first, "W1 W1")
  first.click("Back to drawing")
  for tab in [first, second] {
    expect status(tab) == "It's ready to share, with par 4. Your shortest win is 2 swells."
  }
}

test "the tally, the stars and the card use a chosen par, and hints follow the maker's win" {
  tab = open_page(address_of(steps_with_par(4), "W1 W1"))
  expect tally(tab)[1] == "0 par 4" and note(tab) == chosen
  tab.click("Hint")
  expect shown_hint(tab) == "Try a small swell from the west. Then 1 more will do it."
  for (wasted, stars, score) in [
    (5, 1, "Built in 7 swells. It can be done in 4."),
    (4, 2, "Built in 6 swells. It can be done in 4."),
    (2, 3, "Built in 4 swells, which is par."),
    (1, 3, "Built in 3 swells, which beats par!"),
  ] {
    send_route(tab, "E1 ".repeat(wasted) + "W1 W1")
    expect tab.is_visible(role(:img, "{stars} of 3 stars"))
    expect card(tab) == score
    tab.click("Play again")
  }
}

test "a chosen par that's the length of the maker's win is described as that win" {
  tab = open_page(address_of(steps_with_par(2), "W1 W1"))
  expect tally(tab)[1] == "0 par 2" and note(tab) == from_win
}

// This is the very text that the page saved once Steps had been won by W1 W1 and shared.
test "a draft, win, list and address from before par could be chosen are as they were" {
  code = "hPEG3zAZfiPkWD8FBQUFBQUFBQUFBQUFBQUFBQUFBQwCAQUFBQUFBQwCAWkFBQUFBQUFBQUFBQUFBQUFBQUFBQUFBQUFBQUFBQVFU3RlcHMCQgkJ.3801275804"
  deep = `{"floor":5,"rubble":0,"has_coral":false},`
  coral = `{"floor":5,"rubble":0,"has_coral":true},`
  stair = `{"floor":2,"rubble":1,"has_coral":false},{"floor":2,"rubble":0,"has_coral":false},`
    + `{"floor":1,"rubble":0,"has_coral":false},`
  squares = deep.repeat(20) + stair + deep.repeat(6) + stair + coral + deep.repeat(30)
  draft = `{"name":"Steps","design":{"squares":[` + squares[..squares.size - 1] + `],"goal":2}}`
  route = `[{"side":"west","size":"small"},{"side":"west","size":"small"}]`

  tab = open_drawing()
  tab.store(:local, draft_key, draft)
  tab.store(:local, "breakers-draft-wins", `{"routes":{"` + steps_id + `":` + route + `}}`)
  tab.store(
    :local,
    "breakers-drawn-list",
    `{"listings":[{"id":"` + steps_id + `","code":"` + code + `"}]}`,
  )
  tab.reload()
  expect name_and_goal(tab) == ("Steps", "2") and shown_map(tab) == map_of(steps())
  expect tab.value("Par") == ""
  expect status(tab) == "It's ready to share. Your shortest win makes it par 2."
  expect listed(tab) == ["Steps Par 2"]
  tab.click("Share")
  expect tab.value("Address").ends_with(address_of(steps(), "W1 W1"))
  tab.click("Close")
  expect listed(tab) == ["Steps Par 2"]

  tab.visit("/#drawn={code}")
  expect heading(tab) == "Drawn reef Steps" and shown_map(tab) == map_of(steps())
  expect tally(tab)[..2] == ["0 of 2 squares", "0 par 2"] and note(tab) == from_win
}
