import test_tabs { open_tab }
import ./player { send, tally }

with test_tabs

test "sound is off until it's asked for, and then stays on through a game and a reload" {
  tab = open_tab("/")
  tab.set_frame_rate(2)
  expect tab.attribute("Sound", "aria-pressed") == "false"
  tab.click("Sound")
  tab.reload()
  expect tab.attribute("Sound", "aria-pressed") == "true"
  tab.click("Small swell from the west")
  tab.click("Undo")
  send(tab, "Medium", "west")
  expect tally(tab)[..2] == ["3 of 3 squares", "1 par 1, best 1"]
}
