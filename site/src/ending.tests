import test_tabs { css, open_tab, role }
import ./player { card, send, send_all, send_route, tally }
import ./rules/uncharted { ReefNumber, chart_for }
import ./tabs { open_page }

with test_tabs

test "an island built in par earns three stars, and ends the game" {
  tab = open_tab("/")
  send(tab, "Medium", "west")
  expect card(tab) == "Built in 1 swell, which is par."
  expect tab.is_visible(role(:img, "3 of 3 stars")) and tab.count(css(".ending .earned")) == 3
  expect tab.is_disabled("Small swell from the north")
  tab.click("Play again")
  expect tab.count(css(".ending")) == 0 and tally(tab)[..2] == ["0 of 3 squares", "0 par 1, best 1"]
}

test "a swell that moves nothing still counts against the score" {
  tab = open_tab("/")
  for _ in 0..3 { send(tab, "Small", "east") }
  send(tab, "Medium", "west")
  expect card(tab) == "Built in 4 swells. It can be done in 1."
  expect tab.is_visible(role(:img, "1 of 3 stars")) and tab.count(css(".ending .earned")) == 1
}

test "burying coral stops the game until the swell is taken back" {
  tab = open_tab("/")
  send(tab, "Small", "west")
  send(tab, "Large", "north")
  expect tab.is_visible("The coral is buried") and tab.is_disabled("Small swell from the west")
  tab.click("Take it back")
  expect not tab.is_visible("The coral is buried")
  send(tab, "Small", "west")
  expect card(tab) == "Built in 2 swells. It can be done in 1."
}

test "an uncharted reef's par can be beaten" {
  tab = open_page("/?reef=1455")
  send_route(tab, "S1 S3 N2 E2")
  expect card(tab) == "Built in 4 swells, which beats par!"
  expect tab.is_visible(role(:img, "3 of 3 stars"))
}

test "Next reef goes on past the charts, and from the last reef to the first unfinished one" {
  (number, next) = each((12, 13), (13, 14), (999_999, 1))
  tab = open_page("/?reef={number}")
  send_all(tab, chart_for(ReefNumber(number)).route)
  tab.click("Next reef")
  expect tab.address() == "/?reef={next}"
    and tab.texts(css(".briefing h2 small")) == ["Reef {next}"]
}
