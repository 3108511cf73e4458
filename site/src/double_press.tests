// Double clicks and taps whose first half brings up the drawing screen's map. They run in Chromium.
import test_tabs { BrowserTab, css, wait }
import ./drawer { map_of, open_draft, shown_map, win_trial }
import ./rules/helpers { steps }
import ./trial { status }

with test_tabs

fn click_twice(tab: BrowserTab, target: Str) {
  tab.hover(target)
  for _ in 0..2 {
    tab.pointer_down()
    tab.pointer_up()
    wait(150ms)
  }
}

test "a double click on Draw a reef edits nothing, but two quick clicks on a square both count" {
  set_time_limit(120s)
  (width, height) = each((2560, 1300), (1920, 1200), (820, 1180))
  tab = open_draft(steps())
  win_trial(tab, "W2")
  tab.resize(width, height)
  tab.visit("/?reef=2")
  tab.click("Reefs")
  click_twice(tab, "Draw a reef")
  expect shown_map(tab) == map_of(steps()) and status(tab).starts_with("It's ready to share.")
  wait(1s)
  tab.click("Add rubble")
  click_twice(tab, "A1")
  expect shown_map(tab)[0].starts_with("A1 3 deep, 2 rubble;")
}
