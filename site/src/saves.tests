// Steps that read the browser's storage, or write it by hand.
import json
import test_tabs { BrowserTab }
import ./rules/draft { Draft }
import ./rules/kept_game { KeptGame }
import ./rules/notation { read_route }

// These are spelled out again here, so that a test fails if the page changes one. The logbook is
// the numbered reefs' bests.
pub const logbook_key = "breakers-logbook"
pub const draft_key = "breakers-draft"

// What's saved about the reef that's called Steps is filed under this.
pub const steps_id =
  "05".repeat(20) + "0c0201" + "05".repeat(6) + "0c020169" + "05".repeat(30) + "02"

pub fn saved_logbook(tab: BrowserTab) -> Text? { tab.stored(:local, logbook_key) }

pub fn saved_draft(tab: BrowserTab) -> Draft {
  json.decode<Draft>(tab.stored(:local, draft_key) else return Draft())
}

pub fn store_draft(tab: BrowserTab, draft: Draft) {
  tab.store(:local, draft_key, json.encode(draft))
}

pub fn keep_by_hand(tab: BrowserTab, reef: Int, route: Str) {
  tab.store(:local, "breakers-game-{reef}", json.encode(KeptGame { swells: read_route(route) }))
}
