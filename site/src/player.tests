// Steps that the page's tests share.
import test_tabs { BrowserTab, css, wait }
import ./rules/notation { read_route }
import ./rules/swell { Swell }
import ./words { size_title }

// Pauses as a person would, clicks a swell's button, and lets the wave play out.
pub fn send(tab: BrowserTab, size: Str, side: Str) {
  wait(500ms)
  tab.click("{size} swell from the {side}")
  wait(3s)
}

pub fn send_all(tab: BrowserTab, route: [Swell]) {
  for swell in route { send(tab, size_title(swell.size), swell.side.name) }
}

pub fn tally(tab: BrowserTab) -> List<Text> { tab.texts(css(".tally dd")) }

pub fn heading(tab: BrowserTab) -> Text { tab.texts(css(".briefing h2"))[0] }

pub fn send_route(tab: BrowserTab, route: Str) { send_all(tab, read_route(route)) }
