// The Share button and its dialog.
import test_tabs { css }
import ./drawer { map_of, open_draft, open_drawing, share_with_friend, use_on, win_trial }
import ./player { address_of, heading, listed, send_route, shown_map, tally }
import ./rules/helpers { draft_of, steps, steps_with_par }
import ./saves { saved_logbook }

with test_tabs

test "a friend gets exactly the map, name, goal and par that were shared" {
  name = each("Steps", "Île <b>&#%?+ 🐢")
  tab = open_draft(steps())
  expect tab.is_disabled("Share")
  win_trial(tab, "W1 W1")
  tab.type("Name", name)
  tab.reload()
  expect listed(tab) == []
  friend = share_with_friend(tab)
  expect heading(friend) == "Drawn reef {name}" and shown_map(friend) == map_of(steps())
  expect tally(friend) == ["0 of 2 squares", "0 par 2", "0 of 2 rubble"]
  expect listed(tab) == ["{name} Par 2"] and saved_logbook(tab) is none
  use_on(tab, "Add coral", "D4")
  expect tab.is_disabled("Share")
}

test "the longest win and the fullest map can be shared, straight from the trial" {
  (draft, route, wanted) = each(
    (steps(), "E1 ".repeat(29) + "W2", "0 of 2 squares; 0 par 30; 0 of 2 rubble"),
    (steps_with_par(30), "E1 ".repeat(29) + "W2", "0 of 2 squares; 0 par 30; 0 of 2 rubble"),
    (draft_of("Full", 7, "5oooo ".repeat(63)), "W1", "0 of 7 squares; 0 par 1; 0 of 252 rubble"),
  )
  tab = open_draft(draft)
  tab.click("Try it")
  send_route(tab, route)
  expect tally(share_with_friend(tab)).join("; ") == wanted
}

test "its maker can open a shared copy of reef 1, which doesn't finish reef 1" {
  tab = open_drawing()
  tab.click("Copy in First Light")
  win_trial(tab, "W2")
  tab.click("Share")
  tab.click("Open it")
  expect heading(tab) == "Drawn reef First Light" and tally(tab)[1] == "0 par 1"
  send_route(tab, "W2")
  expect tally(tab)[1] == "1 par 1, best 1"
  tab.click("Next reef")
  expect heading(tab) == "Reef 1 First Light" and tally(tab)[1] == "0 par 1"
}

test "with full storage, drawing and sharing still work" {
  tab = open_draft(draft_of("Old", 9, "5 5*"))
  tab.set_storage_full(true)
  tab.click("Clear")
  use_on(tab, "Floor 2", "C3 C4 D3 D4")
  expect tab.is_visible("Your changes couldn't be saved on this device.")
  use_on(tab, "Floor 1", "E3 E4 E5")
  tab.click("Undo")
  use_on(tab, "Add rubble", "C3 C4")
  use_on(tab, "Add coral", "F4")
  tab.type("Goal", "2")
  win_trial(tab, "W1 W1")
  win_trial(tab, "E1 W1 W1")
  friend = share_with_friend(tab)
  expect shown_map(friend) == map_of(steps()) and tally(friend)[1] == "0 par 2"
  expect listed(tab) == ["My Reef Par 2"]
}

test "the drawing screen's Share dialog follows the draft too, and what's copied is listed" {
  (first, second) = (open_draft(steps()), open_drawing())
  win_trial(first, "W2")
  first.click("Share")
  first.click("Copy address")
  expect first.is_visible("Copied.")
  second.type("Name", "Stairs")
  expect not first.is_visible("Copied.")
  first.click("Copy address")
  expect (first.copied() else "").ends_with(address_of(steps(name: "Stairs"), "W2"))
  expect listed(second) == ["Stairs Par 1"]
  use_on(second, "Add coral", "A1")
  second.click("Undo")
  expect first.count(css("dialog")) == 0
}
