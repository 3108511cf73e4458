import test_tabs { css, role, wait }
import ./player { card, choose_reef, send_route, tally }
import ./saves { keep_by_hand, logbook_key, saved_logbook }
import ./tabs { open_page }

with test_tabs

test "a reload keeps even a swell that's rolling, and Undo steps back, but Redo isn't kept" {
  tab = open_page("/?reef=12")
  send_route(tab, "N3 E2")
  tab.click("Medium swell from the north")
  wait(500ms)
  expect tab.is_visible("Here it comes…")
  tab.reload()
  expect not tab.is_visible("Here it comes…") and tab.is_disabled("Redo")
  expect tally(tab) == ["2 of 7 squares", "3 par 6", "2 of 24 rubble"]
  tab.click("Undo")
  expect tally(tab) == ["1 of 7 squares", "2 par 6", "0 of 24 rubble"]
  tab.reload()
  expect tally(tab) == ["1 of 7 squares", "2 par 6", "0 of 24 rubble"] and tab.is_disabled("Redo")
  send_route(tab, "N2 W1 W3 S3")
  expect card(tab) == "Built in 6 swells, which is par."
  expect tab.is_visible(role(:img, "3 of 3 stars"))
}

test "each reef keeps its own game, in one tab or in two" {
  first = open_page("/?reef=6")
  send_route(first, "E2 E1")
  first.visit("/?reef=13")
  send_route(first, "N2")
  first.back()
  expect tally(first) == ["2 of 4 squares", "2 par 4", "1 of 13 rubble"]
  first.click("Restart")
  first.reload()
  expect tally(first)[1] == "0 par 4"

  second = open_page("/?reef=13")
  expect tally(second)[..2] == ["1 of 6 squares", "1 par 3"]
  for tab in [first, second] { tab.click("Medium swell from the east") }
  for tab in [first, second] { tab.reload() }
  expect tally(first)[..2] == ["1 of 4 squares", "1 par 4"]
  expect tally(second)[..2] == ["5 of 6 squares", "2 par 3"]
}

test "a look at another reef keeps the game, and Undo stops at its start" {
  tab = open_page("/?reef=6")
  send_route(tab, "E2")
  tab.click("Small swell from the east")
  choose_reef(tab, "4. The Lee")
  send_route(tab, "N2")
  tab.back()
  expect tally(tab)[..2] == ["2 of 4 squares", "2 par 4"]
  for _ in 0..2 { tab.click("Undo") }
  expect tally(tab)[..2] == ["0 of 4 squares", "0 par 4"] and tab.is_disabled("Undo")
  tab.forward()
  expect tally(tab)[..2] == ["1 of 3 squares", "1 par 3"] and tab.is_disabled("Redo")
}

test "a game that buried coral comes back buried, and is still no win" {
  tab = open_page("/?reef=3")
  send_route(tab, "W3 E1")
  expect tab.count(css(".ending")) == 1 and tab.count(css(".ending.still")) == 0
  tab.visit("/?reef=1")
  send_route(tab, "W1")
  choose_reef(tab, "3. Coral Garden")
  expect tab.count(css(".ending.still")) == 1
  tab.reload()
  expect tab.count(css(".ending.still")) == 1
  expect tab.is_visible("The coral is buried") and saved_logbook(tab) is none
  expect tally(tab)[..2] == ["3 of 3 squares", "2 par 2"]
  tab.click("Undo")
  expect tally(tab)[..2] == ["2 of 3 squares", "1 par 2"]
}

test "a won game isn't kept unless it's undone, and no key changes the logbook" {
  (keys, swells) = each(("", "0"), ("z", "1"), ("z y", "0"), ("r", "0"), ("r y", "1"))
  tab = open_page("/?reef=2")
  send_route(tab, "S1 W2")
  expect saved_logbook(tab) == `{"fewest_swells":[[2,2]]}`

  // With the result gone, a win that was recorded again would show.
  tab.store(:local, logbook_key, none)
  for key in keys.words() { tab.press(key) }
  tab.reload()
  expect tally(tab)[1] == "{swells} par 2" and saved_logbook(tab) is none
}

test "a kept game that wins, goes on too long or can't be read is ignored, and harms no other" {
  tab = open_page("/?reef=4")
  send_route(tab, "N2")
  keep_by_hand(tab, 1, "W2")
  keep_by_hand(tab, 12, "W1 N3")
  tab.store(
    :local,
    "breakers-game-2",
    each("nonsense", "", "null", `{"swells":[{"side":"south","size":"small"},{"side":"up"}]}`),
  )
  for (reef, par) in [(1, 1), (12, 6), (2, 2)] {
    tab.visit("/?reef={reef}")
    expect tally(tab)[1] == "0 par {par}" and tab.is_disabled("Undo")
    expect tab.count(css(".ending")) == 0 and saved_logbook(tab) is none
  }

  send_route(tab, "S1")
  tab.reload()
  expect tally(tab)[1] == "1 par 2"
  tab.visit("/?reef=4")
  expect tally(tab)[..2] == ["1 of 3 squares", "1 par 3"]
}

test "a game that an earlier visit saved is read" {
  tab = open_page("/?reef=1")
  tab.store(:local, "breakers-game-4", `{"swells":[{"side":"north","size":"medium"}]}`)
  choose_reef(tab, "4. The Lee")
  expect tally(tab)[..2] == ["1 of 3 squares", "1 par 3"]
}

test "with one reef in two tabs, each plays on by itself, and the latest move's game is kept" {
  (first, second) = (open_page("/?reef=12"), open_page("/?reef=12"))
  send_route(first, "N3 E2")

  // None of these is a move, since the second tab has nothing to undo or redo.
  for key in ["z", "y", "r"] { second.press(key) }
  expect tally(second)[1] == "0 par 6" and tally(open_page("/?reef=12"))[1] == "2 par 6"
  send_route(second, "N3")
  expect tally(first)[1] == "2 par 6" and tally(open_page("/?reef=12"))[1] == "1 par 6"
  send_route(first, "N2")
  expect tally(second)[1] == "1 par 6" and tally(open_page("/?reef=12"))[1] == "3 par 6"
  second.click("Undo")
  expect tally(first)[1] == "3 par 6" and tally(open_page("/?reef=12"))[1] == "0 par 6"
}

test "with full storage play goes on, and the game is kept whole once there's room" {
  tab = open_page("/?reef=12")
  send_route(tab, "N3")
  expect not tab.is_visible("Your changes couldn't be saved on this device.")
  tab.set_storage_full(true)
  send_route(tab, "E2")
  expect tab.is_visible("Your changes couldn't be saved on this device.")
  expect tally(tab)[1] == "2 par 6" and tally(open_page("/?reef=12"))[1] == "1 par 6"
  tab.set_storage_full(false)
  send_route(tab, "N2")
  tab.reload()
  expect tally(tab)[1] == "3 par 6"
}
