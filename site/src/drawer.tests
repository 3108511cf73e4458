// Steps in drawing and sharing a reef, and ways to read what the page then shows.
import test_tabs { BrowserTab, css }
import ./player { only_text, rows_of, send_route }
import ./rules/draft { Draft }
import ./saves { store_draft }
import ./tabs { open_page }

pub fn start_drawing(tab: BrowserTab) {
  tab.click("Reefs")
  tab.click("Draw a reef")
}

pub fn open_drawing() -> BrowserTab {
  tab = open_page("/")
  start_drawing(tab)
  tab
}

pub fn open_draft(draft: Draft) -> BrowserTab {
  tab = open_drawing()
  store_draft(tab, draft)
  tab
}

pub fn use_on(tab: BrowserTab, tool: Str, squares: Str) {
  tab.click(tool)
  for square in squares.words() { tab.click(square) }
}

pub fn map_of(draft: Draft) -> List<Text> { rows_of(draft.design.new_game().reef) }

pub fn refusal(tab: BrowserTab) -> Text { tab.texts(css("main strong")).join(" ") }

// What the drawing screen says about sharing the draft.
pub fn status(tab: BrowserTab) -> Text { only_text(tab, ".next-steps p") }

pub fn name_and_goal(tab: BrowserTab) -> (Text, Text) { (tab.value("Name"), tab.value("Goal")) }

pub fn win_trial(tab: BrowserTab, route: Str) {
  tab.click("Try it")
  send_route(tab, route)
  expect tab.is_visible("The terns are nesting")
  tab.click("Back to drawing")
}

// Copies the address, and opens it in another browser.
pub fn share_with_friend(tab: BrowserTab) -> BrowserTab {
  tab.click("Share")
  tab.click("Copy address")
  copied = tab.copied() else panic("nothing was copied")
  expect copied == tab.value("Address") and tab.is_visible("Copied.")
  tab.click("Close")
  after_scheme = copied.cut_text("://").1 else panic("the address has no site")
  open_page("/{after_scheme.cut('/').1 else ""}", browser: "friend")
}

// Enter ends the spell of typing.
pub fn type_and_enter(tab: BrowserTab, field: Str, text: Str) {
  tab.type(field, text)
  tab.press("enter")
}
