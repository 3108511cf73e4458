// The dialog that says how to play.
import test_tabs { css, open_tab, role, wait }
import ./drawer { open_drawing }

with test_tabs

test "the help gives each size's figures, and the keys rest while it's open" {
  tab = open_tab("/")
  tab.click("How to play")
  expect tab.texts(css(".sizes dd")) == [
    "2 m high. Each lane throws 1 unit by 1 square.",
    "3 m high. Each lane throws up to 2 units by 2 squares.",
    "4 m high. Each lane throws up to 3 units by 3 squares.",
  ]
  tab.press("3")
  tab.press("escape")
  expect not tab.is_visible(role(:dialog))
    and tab.texts(css(".forecast h3")) == ["Small swell from the west"]
}

test "the help explains drawing, and a draft can be tried and shared by keys" {
  tab = open_tab("/?reef=1&draft=drawing")
  tab.press_in("How to play", "enter")
  expect tab.is_visible("Press “Try it”, and win in at most 30 swells.")
  tab.press("escape")
  tab.press_in("Copy in First Light", "enter")
  tab.press("t")
  wait(1s)
  for key in ["2", "enter"] { tab.press(key) }
  wait(3s)
  tab.press("enter")
  expect tab.is_focused("Copy address")
}

test "the help mentions the Par field" {
  tab = open_drawing()
  tab.click("How to play")
  expect tab.is_visible("Your shortest win is the par, unless you type another in “Par”.")
}
