// Steps in playing a reef, and ways to read what the page then shows.
import test_tabs { BrowserTab, css, wait }
import ./address
import ./rules/draft { Draft }
import ./rules/helpers { shared }
import ./rules/notation { read_route }
import ./rules/reef { Reef }
import ./rules/swell { Swell }
import ./words { describe_row, size_title }

pub fn address_of(draft: Draft, route: Str) -> Text { "{address.of(:drawn(shared(draft, route)))}" }

// Pauses as a person would, clicks a swell's button, and lets the wave play out.
pub fn send(tab: BrowserTab, size: Str, side: Str) {
  wait(500ms)
  tab.click("{size} swell from the {side}")
  wait(3s)
}

pub fn send_all(tab: BrowserTab, route: [Swell]) {
  for swell in route { send(tab, size_title(swell.size), swell.side.name) }
}

pub fn send_route(tab: BrowserTab, route: Str) { send_all(tab, read_route(route)) }

pub fn choose_reef(tab: BrowserTab, title: Str) {
  tab.click("Reefs")
  tab.click(css(".atlas strong", text: title))
}

pub fn only_text(tab: BrowserTab, selector: Str) -> Text {
  texts = tab.texts(css(selector))
  expect texts.size == 1
  texts[0]
}

pub fn heading(tab: BrowserTab) -> Text { only_text(tab, ".briefing h2") }

pub fn note(tab: BrowserTab) -> Text { only_text(tab, ".briefing p") }

pub fn shown_hint(tab: BrowserTab) -> Text { only_text(tab, ".advice") }

pub fn card(tab: BrowserTab) -> Text { only_text(tab, ".ending p") }

pub fn tally(tab: BrowserTab) -> List<Text> { tab.texts(css(".tally dd")) }

// The map's rows, as a screen reader is given them.
pub fn shown_map(tab: BrowserTab) -> List<Text> { tab.texts(css(".stage li")) }

pub fn rows_of(reef: Reef) -> List<Text> { List.filled_by(7, row => describe_row(reef, row)) }

// Each reef's best and par, as the Reefs dialog gives them.
pub fn results(tab: BrowserTab) -> List<Text> { texts_in_reefs(tab, ".atlas small") }

// The drawn reefs in that dialog.
pub fn listed(tab: BrowserTab) -> List<Text> { texts_in_reefs(tab, ".drawn li") }

fn texts_in_reefs(tab: BrowserTab, selector: Str) -> List<Text> {
  tab.click("Reefs")
  texts = tab.texts(css(selector))
  tab.click("Close")
  texts
}
