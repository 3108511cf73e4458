// Which reef an address opens, and which addresses are one reef.
import test_tabs { css, open_tab, role, wait }
import ./drawer { open_draft }
import ./player {
  address_of, card, choose_reef, heading, listed, rows_of, send_route, shown_hint, shown_map, tally,
}
import ./rules/charts { charts }
import ./rules/draft { Draft }
import ./rules/helpers { at, steps, steps_with_par }
import ./rules/reef_code { forged_codes }
import ./rules/uncharted { chart_for }
import ./saves { logbook_key }
import ./tabs { open_page }

with test_tabs

const damaged = "That address is damaged, so its reef can't be opened."

// published.tests pins the reefs as native code grows them, and the page grows them in JavaScript.
test "an address opens the reef that's published under its number" {
  number = each(1, 12, 13, 93, 1252, 1388, 999_999)
  chart = chart_for(number)
  tab = open_tab("/?reef={number}")
  expect heading(tab) == "Reef {number} {chart.name}"
  expect tally(tab)[..2] == ["0 of {chart.goal} squares", "0 par {chart.par()}"]
  expect shown_map(tab) == rows_of(chart.reef)
}

test "an uncharted reef can be shared by its address, and finished" {
  tab = open_page("/", frame_rate: 2)
  tab.click("Reefs")
  tab.click("Find an uncharted reef")
  expect heading(tab) != "Reef 1 First Light"
  friend = open_tab(tab.address(), browser: "friend")
  expect heading(friend) == heading(tab) and tally(friend) == tally(tab)
  friend.close()
  while tab.is_enabled("Hint") {
    tab.click("Hint")
    tab.click(css(".hinted"))
    wait(3s)
  }

  expect tab.has_text(css(".ending p"), "which is par.")
}

test "an address that makes no sense, and a logbook of the wrong shape, lead to the first reef" {
  tab = open_page("/", stored: [(logbook_key, `{"fewest_swells":{"1":-4}}`)])
  for reef in ["0", "-3", "tern", "99999999999999999999", "1000000"] {
    tab.visit("/?reef={reef}")
    expect heading(tab) == "Reef 1 First Light"
  }
}

test "an address that names a screen but no reef opens the first reef for play" {
  tab = open_draft(steps())
  tab.visit(each("/?draft=trial", "/?draft=drawing", "/#draw"))
  expect heading(tab) == "Reef 1 First Light" and tab.address() == "/?reef=1"
  expect not tab.is_visible(damaged)
}

test "a drawn reef opens from its address, saves nothing until it's played, and par can be beaten" {
  tab = open_page(address_of(steps(), "W1 W1"))
  expect heading(tab) == "Drawn reef Steps" and not tab.is_visible(damaged)
  expect tally(tab) == ["0 of 2 squares", "0 par 2", "0 of 2 rubble"]
  tab.click("Hint")
  expect shown_hint(tab) == "Try a small swell from the west. Then 1 more will do it."
  expect tab.stored_keys(:local) == []
  send_route(tab, "W2")
  expect card(tab) == "Built in 1 swell, which beats par!"
  expect tab.is_visible(role(:img, "3 of 3 stars"))
  tab.reload()
  expect tally(tab)[1] == "0 par 2, best 1"
}

test "the same map and goal are one reef, and any other difference makes another" {
  tab = open_page(address_of(steps(), "W1 W1"))
  send_route(tab, "E1 E1 W1 W1")
  expect tab.is_visible(role(:img, "2 of 3 stars"))
  tab.visit(address_of(steps(name: "Stairs"), "W2"))
  expect heading(tab) == "Drawn reef Stairs" and tally(tab)[1] == "0 par 1, best 4"
  send_route(tab, "W1")

  var with_coral = steps(), easier = steps()
  expect with_coral.design.apply(:add_coral, at("D4")) is none
  easier.design.goal = 1
  for other in [with_coral, easier] {
    tab.visit(address_of(other, "W2"))
    expect tally(tab)[1] == "0 par 1"
    send_route(tab, "W2")
  }

  tab.visit(address_of(steps(), "W1 W1"))
  expect heading(tab) == "Drawn reef Steps" and tally(tab)[1] == "1 par 2, best 4"
}

test "addresses that differ only in par are one reef, with one best and one kept game" {
  (first, second) = (address_of(steps(), "W1 W1"), address_of(steps_with_par(4), "W1 W1"))
  tab = open_page(first)
  send_route(tab, "E1 E1 W1 W1")
  expect tab.is_visible(role(:img, "2 of 3 stars"))
  tab.visit(second)
  expect tally(tab)[1] == "0 par 4, best 4"
  send_route(tab, "W1")
  expect listed(tab) == ["Steps Best 4, par 4"]
  tab.click("Reefs")
  expect tab.count(css(".drawn .earned")) == 3
  tab.click("Close")
  tab.visit(first)
  expect tally(tab)[1] == "1 par 2, best 4"
}

test "an exact copy of a numbered reef doesn't count as it, and leads to the first unfinished" {
  tab = open_page(address_of(Draft.copy_of(charts[0]), "W2"))
  send_route(tab, "W2")
  tab.click("Next reef")
  expect tab.address() == "/?reef=1" and tally(tab)[1] == "0 par 1"
  send_route(tab, "W1 W1")
  tab.back()
  expect heading(tab) == "Drawn reef First Light" and tally(tab)[1] == "0 par 1, best 1"
  send_route(tab, "W1 W1")
  expect tally(tab)[1] == "2 par 1, best 1"
  tab.click("Next reef")
  expect heading(tab) == "Reef 2 Two Winds"
}

test "an address that's cut short or forged is called damaged, and nothing is saved" {
  set_time_limit(120s)
  cut = [steps(), steps_with_par(4)].flat_map(draft => {
    whole = address_of(draft, "W1 W1")
    [1, 5, 20].map(count => "{whole[..whole.size - count]}")
  })

  for address in cut + forged_codes().map(forged => "/#drawn={forged}") {
    tab = open_page(address)
    expect tab.is_visible(damaged) and heading(tab) == "Reef 1 First Light"
    expect tab.address() == "/?reef=1" and tab.stored_keys(:local) == []
    tab.close()
  }
}

test "a damaged address that's pasted over a good one opens the first unfinished reef" {
  tab = open_page(address_of(steps(), "W2"))
  tab.store(:local, logbook_key, `{"fewest_swells":[[1,4]]}`)
  tab.visit("/#drawn={each("", "%ff%", "🐢.🐢")}")
  expect tab.is_visible(damaged) and heading(tab) == "Reef 2 Two Winds"
  tab.click("Dismiss")
  expect not tab.is_visible(damaged)
}

test "the message about damage stays until another reef is chosen" {
  tab = open_page("/#drawn=x")
  wait(30s)
  expect tab.is_visible(damaged)
  choose_reef(tab, "2. Two Winds")
  wait(1s)
  expect not tab.is_visible(damaged)
}
