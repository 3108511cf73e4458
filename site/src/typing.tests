// Spells of typing in the draft's fields. `type` selects all of a field's text, and types over it a
// key at a time, with no Enter.
import test_tabs
import ./drawer { name_and_goal, open_draft, refusal, win_trial }
import ./rules/helpers { steps }
import ./trial { status }

with test_tabs

test "a refused par leaves the one that it was typed over, and each typing over is a step" {
  tab = open_draft(steps())
  win_trial(tab, "W2")
  tab.type("Par", "4")
  for text in ["0", "31", "2.5", "four"] {
    tab.type("Par", text)
    expect status(tab) == "It's ready to share, with par 4. Your shortest win is 1 swell."
    expect refusal(tab) == "The par is back to 4, since it has to be 1 to 30 swells, or empty."
  }

  tab.type("Par", "30")
  expect status(tab).contains("with par 30.") and refusal(tab) == ""
  for (button, par) in [("Undo", "4"), ("Undo", ""), ("Redo", "4"), ("Redo", "30")] {
    tab.click(button)
    expect tab.value("Par") == par
  }
}

test "a refused goal or name leaves the one that it was typed over" {
  tab = open_draft(steps())
  tab.reload()
  for text in ["5", "64"] { tab.type("Goal", text) }
  goal_refusal = refusal(tab)
  tab.reload()
  expect name_and_goal(tab) == ("Steps", "5")
  expect goal_refusal == "The goal is back to 5, since it has to be 1 to 63 squares."
  tab.type("Goal", "12")
  tab.click("Undo")
  expect name_and_goal(tab) == ("Steps", "5") and tab.is_disabled("Undo")

  for text in ["Stairs", " "] { tab.type("Name", text) }
  expect refusal(tab) == "The name is back to “Stairs”, since it has to be 1 to 30 characters."
  tab.reload()
  expect name_and_goal(tab) == ("Stairs", "5")
}
