// Double clicks and taps whose first half brings up the drawing screen's map. They run in Chromium.
import json
import test_tabs { BrowserTab, css, wait }
import ./drawer { map_of, open_draft, status, win_trial }
import ./player { shown_map }
import ./rules/draft { Draft }
import ./rules/helpers { steps }
import ./saves { draft_key }
import ./tabs { open_page }

with test_tabs

fn click_twice(tab: BrowserTab, target: Str) {
  tab.hover(target)
  for _ in 0..2 {
    tab.pointer_down()
    tab.pointer_up()
    wait(150ms)
  }
}

test "a double click on Draw a reef edits nothing, but two quick clicks on a square both count" {
  set_time_limit(120s)
  (width, height) = each((2560, 1300), (1920, 1200), (820, 1180))
  tab = open_draft(steps())
  win_trial(tab, "W2")
  tab.resize(width, height)
  tab.visit("/?reef=2")
  tab.click("Reefs")
  click_twice(tab, "Draw a reef")
  expect shown_map(tab) == map_of(steps()) and status(tab).starts_with("It's ready to share.")
  wait(1s)
  tab.click("Add rubble")
  click_twice(tab, "A1")
  expect shown_map(tab)[0].starts_with("A1 3 deep, 2 rubble;")
}

// Presses a point of the window, whatever is there.
fn press_at(tab: BrowserTab, x: F64, y: F64, by_touch: Bool) {
  layer = css(if tab.count(css("dialog")) > 0 { "dialog" } else { "body" })
  corner = tab.bounding_box(layer)
  if by_touch {
    tab.finger_down(layer, x - corner.x, y - corner.y)
    tab.finger_up()
  } else {
    tab.point_at(layer, x - corner.x, y - corner.y)
    tab.pointer_down()
    tab.pointer_up()
  }
}

// Each way to bring up the map: the screen, the buttons that lead on, and what's pressed twice. The
// window is one in which an edit then lies under the pointer. A dialog also closes at a press
// beside it, which is tried over A1 and over Clear.
test "whatever brings up the map, the rest of a double or triple press edits nothing" {
  set_time_limit(120s)
  by_touch = each(false, true)
  (screen, leading, last, width, height) = each(
    ("playing", "Reefs", "Draw a reef", 2560, 1440),
    ("drawing", "Reefs", "Draw a reef", 2560, 1440),
    ("drawing", "Reefs", "Close", 2560, 1440),
    ("drawing", "How to play", "Close", 2560, 1600),
    ("drawing", "How to play", "A1", 1920, 1200),
    ("drawing", "How to play", "Clear", 1920, 1200),
    ("drawing", "Share", "Close", 2560, 1440),
    ("trial", "", "Back to drawing", 320, 568),
    ("trial", "Small swell from the west,Small swell from the west", "Keep drawing", 390, 560),
  )

  // The name's many lines bring "Back to drawing" down to the map.
  draft = Draft { ..steps(name: "W".repeat(30)), par: 1 }
  tab = open_page(
    "/?reef=2&draft={screen}",
    stored: [(draft_key, json.encode(draft))],
    size: (width, height),
    is_still: true,
  )
  if leading == "Share" { win_trial(tab, "W2") }
  for label in leading.split(',') {
    if label != "" { tab.press_in(label, "enter") }
  }

  wait(1s)
  box = tab.bounding_box(last)
  (x, y) = (box.x + box.width / 2.0, box.y + box.height / 2.0)
  for slip in [0.0, 2.0, -2.0] {
    press_at(tab, x + if by_touch { 5.0 * slip } else { slip }, y, by_touch)
    wait(150ms)
  }

  expect tab.count(css("dialog")) == 0 and tab.is_disabled("Undo")
  expect tab.stored(:local, draft_key) == json.encode(draft)

  // The same press does edit, once the map has been seen.
  wait(500ms)
  press_at(tab, x, y, by_touch)
  expect tab.is_enabled("Undo")
}
