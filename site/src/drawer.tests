// Steps that the tests of drawing share.
import json
import test_tabs { BrowserTab, css }
import ./player { send_route }
import ./rules/draft { Draft }
import ./tabs { open_page }
import ./words { describe_row }

pub fn start_drawing(tab: BrowserTab) {
  tab.click("Reefs")
  tab.click("Draw a reef")
}

pub fn open_drawing() -> BrowserTab {
  tab = open_page("/")
  start_drawing(tab)
  tab
}

pub fn open_draft(draft: Draft) -> BrowserTab {
  tab = open_drawing()
  tab.store(:local, "breakers-draft", json.encode(draft))
  tab
}

pub fn use_on(tab: BrowserTab, tool: Str, squares: Str) {
  tab.click(tool)
  for square in squares.words() { tab.click(square) }
}

pub fn shown_map(tab: BrowserTab) -> List<Text> { tab.texts(css(".stage li")) }

pub fn map_of(draft: Draft) -> List<Text> {
  List.filled_by(7, row => describe_row(draft.design.new_game().reef, row))
}

pub fn refusal(tab: BrowserTab) -> Text { tab.texts(css("main strong")).join(" ") }

pub fn name_and_goal(tab: BrowserTab) -> (Text, Text) { (tab.value("Name"), tab.value("Goal")) }

pub fn win_trial(tab: BrowserTab, route: Str) {
  tab.click("Try it")
  send_route(tab, route)
  expect tab.is_visible("The terns are nesting")
  tab.click("Back to drawing")
}
