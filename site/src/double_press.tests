// Double clicks and taps: on a swell, on the ending's card, and on whatever brings up the draft's
// map.
import json
import random
import test_tabs { BrowserTab, css, open_tab, wait }
import ./drawer { map_of, open_draft, status, win_trial }
import ./player { rows_of, send, shown_map, tally }
import ./rules/charts { charts }
import ./rules/draft { Draft }
import ./rules/helpers { steps }
import ./rules/swell { Swell, every_swell }
import ./saves { draft_key }
import ./tabs { open_page }
import ./words { swell_title }

with test_tabs

test "a double click sends one swell, but a later click needn't wait for the wave" {
  tab = open_tab("/")
  tab.double_click("Small swell from the west")
  wait(600ms)
  send(tab, "Small", "west")
  expect tally(tab)[..2] == ["3 of 3 squares", "2 par 1, best 2"]
}

test "a third tap in a hurry doesn't send the swell again" {
  tab = open_page("/", has_touch: true, frame_rate: 4)
  for _ in 0..3 { tab.tap("Small swell from the north") }
  wait(3s)
  expect tally(tab)[1] == "1 par 1"
}

// A double click is two clicks in a row on one button. Any other press is meant.
test "however quickly they come, every press but a double click's second sends its swell" {
  set_time_limit(120s)
  var rng = random.new(each(1..=4))
  tab = open_page("/?reef=5")
  var expected = charts[4].new_game(), clicked: Swell? = none
  for _ in 0..30 {
    // There are only a few to choose from, so that the same swell often comes twice.
    swell = every_swell[3 * rng.below(4)]
    press = ["click", "enter", "space"][rng.below(3)]
    is_double_click = press == "click" and clicked == swell
    if is_double_click or expected.after(swell).outcome() != :building { continue }
    if press == "click" {
      tab.click(swell_title(swell))
      clicked = swell
    } else {
      tab.press_in(swell_title(swell), press)
    }

    expected.send(swell)
    wait(Duration.from_ms(rng.below(300)))
  }

  wait(3s)
  expect expected.swells.size >= 10 and tally(tab)[1] == "{expected.swells.size} par 3"
  expect shown_map(tab) == rows_of(expected.reef)
}

// Stet's runtime drops the second click, since the first put another control in its place.
test "a double click on the card doesn't fall through to the swell under it" {
  tab = open_page("/", frame_rate: 2)
  send(tab, "Medium", "west")
  expect tab.bounding_box("Play again").overlaps(tab.bounding_box("Large swell from the south"))
  tab.double_click("Play again")
  wait(3s)
  expect tally(tab)[1] == "0 par 1, best 1"
}

fn click_twice(tab: BrowserTab, target: Str) {
  tab.hover(target)
  for _ in 0..2 {
    tab.pointer_down()
    tab.pointer_up()
    wait(150ms)
  }
}

test "a double click on Draw a reef edits nothing, but two quick clicks on a square both count" {
  set_time_limit(120s)
  (width, height) = each((2560, 1300), (1920, 1200), (820, 1180))
  tab = open_draft(steps())
  win_trial(tab, "W2")
  tab.resize(width, height)
  tab.visit("/?reef=2")
  tab.click("Reefs")
  click_twice(tab, "Draw a reef")
  expect shown_map(tab) == map_of(steps()) and status(tab).starts_with("It's ready to share.")
  wait(1s)
  tab.click("Add rubble")
  click_twice(tab, "A1")
  expect shown_map(tab)[0].starts_with("A1 3 deep, 2 rubble;")
}

fn middle_of(tab: BrowserTab, target: Str) -> (F64, F64) {
  box = tab.bounding_box(target)
  (box.x + box.width / 2.0, box.y + box.height / 2.0)
}

// Presses a point of the window, whatever is there.
fn press_at(tab: BrowserTab, x: F64, y: F64, by_touch: Bool) {
  layer = css(if tab.count(css("dialog")) > 0 { "dialog" } else { "body" })
  corner = tab.bounding_box(layer)
  if by_touch {
    tab.finger_down(layer, x - corner.x, y - corner.y)
    tab.finger_up()
  } else {
    tab.point_at(layer, x - corner.x, y - corner.y)
    tab.pointer_down()
    tab.pointer_up()
  }
}

// Each way to bring up the map: the screen, the buttons that lead on, and what's pressed twice. The
// window is one in which an edit then lies under the pointer. A dialog also closes at a press
// beside it, which is tried over A1 and over Clear.
test "whatever brings up the map, the rest of a double or triple press edits nothing" {
  set_time_limit(120s)
  by_touch = each(false, true)
  (screen, leading, last, width, height) = each(
    ("playing", "Reefs", "Draw a reef", 2560, 1440),
    ("drawing", "Reefs", "Draw a reef", 2560, 1440),
    ("drawing", "Reefs", "Close", 2560, 1440),
    ("drawing", "How to play", "Close", 2560, 1600),
    ("drawing", "How to play", "A1", 1920, 1200),
    ("drawing", "How to play", "Clear", 1920, 1200),
    ("drawing", "Share", "Close", 2560, 1440),
    ("trial", "", "Back to drawing", 320, 568),
    ("trial", "Small swell from the west,Small swell from the west", "Keep drawing", 390, 560),
  )

  // The name's many lines bring "Back to drawing" down to the map.
  draft = Draft { ..steps(name: "W".repeat(30)), par: 1 }
  tab = open_page(
    "/?reef=2&draft={screen}",
    stored: [(draft_key, json.encode(draft))],
    size: (width, height),
    is_still: true,
  )
  if leading == "Share" { win_trial(tab, "W2") }
  for label in leading.split(',') {
    if label != "" { tab.press_in(label, "enter") }
  }

  wait(1s)
  (x, y) = middle_of(tab, last)
  for slip in [0.0, 2.0, -2.0] {
    press_at(tab, x + if by_touch { 5.0 * slip } else { slip }, y, by_touch)
    wait(150ms)
  }

  expect tab.count(css("dialog")) == 0 and tab.is_disabled("Undo")
  expect tab.stored(:local, draft_key) == json.encode(draft)

  // The same press does edit, once the map has been seen.
  wait(500ms)
  press_at(tab, x, y, by_touch)
  expect tab.is_enabled("Undo")
}

test "a quick click on a square counts, if it's away from the one that brought up the map" {
  set_time_limit(120s)
  tab = open_page("/?reef=2", size: (1920, 1200))
  tab.click("Reefs")
  tab.click("Draw a reef")
  wait(150ms)
  tab.click("A7")
  expect shown_map(tab)[6].starts_with("A7 2 deep;")
}

test "a press on a tool shows that the map has been seen, so the next counts wherever it is" {
  set_time_limit(120s)
  tab = open_page("/?reef=2&draft=drawing", size: (1920, 1200))
  tab.click("How to play")
  wait(1s)
  for target in ["A1", "Floor 3", "A1"] {
    (x, y) = middle_of(tab, target)
    press_at(tab, x, y, false)
    wait(100ms)
  }

  expect shown_map(tab)[0].starts_with("A1 3 deep;")
}
