import test_tabs
import ./player { send, tally }
import ./tabs { open_page }

with test_tabs

test "sound is off until it's asked for, and then stays on through a game and a reload" {
  tab = open_page("/", frame_rate: 2)
  expect tab.attribute("Sound", "aria-pressed") == "false"
  tab.click("Sound")
  tab.reload()
  expect tab.attribute("Sound", "aria-pressed") == "true"
  tab.click("Small swell from the west")
  tab.click("Undo")
  send(tab, "Medium", "west")
  expect tally(tab)[..2] == ["3 of 3 squares", "1 par 1, best 1"]
}

data Listener {}

Listener is Speaker {
  fn play(self, gain: F64, surf: [Burst], cries: [F64]) {
    expect gain > 0.0 and not surf.is_empty()
  }

  fn stop(self) {}
}

test "sound starts only for a swell that's sent while it's on" with Speaker = Listener {} {
  tab = open_page("/?reef=1")
  send(tab, "Medium", "west")
  expect Speaker.play.calls.size == 0
  tab.click("Sound")
  tab.click("Play again")
  send(tab, "Medium", "west")
  expect Speaker.play.calls.size == 1
  tab.click("Sound")
  tab.click("Play again")
  send(tab, "Small", "west")
  expect Speaker.play.calls.size == 1

  // A game that comes back makes none.
  tab.click("Sound")
  tab.reload()
  expect tally(tab)[1] == "1 par 1, best 1" and Speaker.play.calls.size == 1
}
