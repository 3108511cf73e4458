// Typing in Name, Goal and Par: what each refuses, and where a spell of typing begins and ends.
// `type` selects all of a field's text, and types over it a key at a time, with no Enter.
import test_tabs { BrowserTab, wait }
import ./drawer {
  name_and_goal, open_draft, open_drawing, refusal, share_with_friend, status, type_and_enter,
  use_on, win_trial,
}
import ./player { shown_map, tally }
import ./rules/helpers { steps }
import ./saves { saved_draft }
import ./tabs { open_page }

with test_tabs

test "a name and a goal are saved as they're typed, and each is one step" {
  tab = open_drawing()
  expect name_and_goal(tab) == ("My Reef", "3")

  // These letters and digits are shortcuts outside a field.
  tab.type("Name", "  crazy 1 ")
  tab.type("Goal", "63")
  expect name_and_goal(open_drawing()) == ("crazy 1", "63")
  tab.click("Undo")
  expect name_and_goal(tab) == ("crazy 1", "3")
  tab.click("Undo")
  expect name_and_goal(tab) == ("My Reef", "3") and tab.is_disabled("Undo")
}

test "a name or a goal that breaks its limit is refused whole" {
  bad_name = "The name is back to “My Reef”, since it has to be 1 to 30 characters."
  bad_goal = "The goal is back to 3, since it has to be 1 to 63 squares."
  tab = open_drawing()
  for (field, text) in [
    ("Name", " "),
    ("Name", "🐢".repeat(31)),
    ("Goal", "0"),
    ("Goal", "64"),
    ("Goal", "2.5"),
  ] {
    type_and_enter(tab, field, text)
    expect refusal(tab) == if field == "Name" { bad_name } else { bad_goal }
    expect name_and_goal(tab) == ("My Reef", "3") and tab.is_disabled("Undo")
  }
}

test "a par that isn't a whole number from 1 to 30 is refused, and a spell of typing is one step" {
  tab = open_draft(steps())
  win_trial(tab, "W2")
  type_and_enter(tab, "Par", "4")
  for text in ["0", "31", "2.5", "four", "-4", "9".repeat(30)] {
    type_and_enter(tab, "Par", text)
    expect refusal(tab) == "The par is back to 4, since it has to be 1 to 30 swells, or empty."
    expect tab.value("Par") == "4" and status(tab).contains("with par 4.")
  }

  // On the way to 31, the field is empty and then holds 3.
  for key in ["backspace", "3", "1"] { tab.press(key) }
  expect status(tab).contains("with par 4.")
  for key in ["backspace", "0"] { tab.press(key) }
  expect status(tab).contains("with par 30.") and refusal(tab) == ""
  tab.click("Undo")
  expect tab.value("Par") == "4"
  tab.click("Redo")
  expect tab.value("Par") == "30" and tally(share_with_friend(tab))[1] == "0 par 30"
}

test "a refused par leaves the one that it was typed over, and each typing over is a step" {
  tab = open_draft(steps())
  win_trial(tab, "W2")
  tab.type("Par", "4")
  for text in ["0", "31", "2.5", "four"] {
    tab.type("Par", text)
    expect status(tab) == "It's ready to share, with par 4. Your shortest win is 1 swell."
    expect refusal(tab) == "The par is back to 4, since it has to be 1 to 30 swells, or empty."
  }

  tab.type("Par", "30")
  expect status(tab).contains("with par 30.") and refusal(tab) == ""
  for (button, par) in [("Undo", "4"), ("Undo", ""), ("Redo", "4"), ("Redo", "30")] {
    tab.click(button)
    expect tab.value("Par") == par
  }
}

test "a refused goal or name leaves the one that it was typed over" {
  tab = open_draft(steps())
  tab.reload()
  for text in ["5", "64"] { tab.type("Goal", text) }
  goal_refusal = refusal(tab)
  tab.reload()
  expect name_and_goal(tab) == ("Steps", "5")
  expect goal_refusal == "The goal is back to 5, since it has to be 1 to 63 squares."
  tab.type("Goal", "12")
  tab.click("Undo")
  expect name_and_goal(tab) == ("Steps", "5") and tab.is_disabled("Undo")

  for text in ["Stairs", " "] { tab.type("Name", text) }
  expect refusal(tab) == "The name is back to “Stairs”, since it has to be 1 to 30 characters."
  tab.reload()
  expect name_and_goal(tab) == ("Stairs", "5")
}

test "a spell goes on through a field that's been emptied, and through typing over part of one" {
  tab = open_draft(steps())
  tab.type("Par", "4")
  for key in ["ctrl+a", "backspace", "3", "1"] { tab.press(key) }
  expect refusal(tab).starts_with("The par is back to 4,")

  tab.type("Goal", "12")
  for key in ["shift+left", "5", "5"] { tab.press(key) }
  expect tab.value("Goal") == "155" and refusal(tab).starts_with("The goal is back to 2,")
}

test "a refused spell in an empty field leaves it empty, and its sentence outlasts Enter" {
  back_to_empty = "The par is back to empty, since it has to be 1 to 30 swells, or empty."
  tab = open_draft(steps())
  tab.reload()
  for key in ["4", "backspace", "3", "1"] { tab.press_in("Par", key) }
  expect tab.value("Par") == "31" and tab.attribute("Par", "aria-invalid") == "true"
  expect tab.is_disabled("Undo") and refusal(tab) == back_to_empty
  tab.press("enter")
  expect tab.value("Par") == "" and tab.attribute("Par", "aria-invalid") == "false"
  expect refusal(tab) == back_to_empty
}

test "a field's refusal and a square's each last until the next step, in this tab or another" {
  (tab, other) = (open_draft(steps()), open_drawing())
  tab.type("Goal", "64")
  use_on(tab, "Add rubble", "C3")
  expect refusal(tab) == "C3 is unchanged, since no square can start dry."
  tab.type("Goal", "5")
  expect refusal(tab) == ""
  tab.type("Goal", "64")
  expect refusal(tab).starts_with("The goal is back to 5,")
  use_on(other, "Add coral", "A1")
  expect refusal(tab) == "" and tab.value("Goal") == "5"

  // Nor does the next key start from a draft that the other tab has replaced.
  tab.press_in("Goal", "4")
  expect tab.value("Goal") == "54" and shown_map(tab)[0].starts_with("A1 5 deep, coral;")
}

test "typing over a name is noticed, whatever its characters take to store" {
  tab = open_draft(steps())
  for text in ["Đảo Yến 🐢", " "] { tab.type("Name", text) }
  expect refusal(tab).starts_with("The name is back to “Đảo Yến 🐢”,")
}

table Label | text: Str {
  name      | "Name"
  goal      | "Goal"
  par       | "Par"
}

// Between them, these fit each field, break it at their first key, and break it at their last.
table Entry | text: Str {
  one       | "1"
  twelve    | "12"
  too_high  | "64"
  fraction  | "2.5"
  space     | " "
  too_long  | "Thirty-one letters long, it is!"
}

type Act =
  | type_over(Entry)
  | delete_and_type(Entry)
  | add_digit
  | backspace
  | enter
  | undo
  | redo
  | leave_and_return

// Each act is in the first of two fields, or else in the second.
type Acts = List<(Bool, Act)> where it.size <= 8

fn perform(tab: BrowserTab, label: Label, act: Act) {
  match act {
    :type_over(entry) => tab.type(label.text, entry.text)
    :delete_and_type(entry) => {
      for key in ["ctrl+a", "backspace"] { tab.press_in(label.text, key) }
      tab.type(label.text, entry.text)
    }
    :add_digit => tab.press_in(label.text, "4")
    :backspace => tab.press_in(label.text, "backspace")
    :enter => tab.press_in(label.text, "enter")
    :undo => tab.press_in("A1", "z")
    :redo => tab.press_in("A1", "y")
    :leave_and_return => {
      tab.forward()
      tab.back()

      // Stet takes a key that comes at once as one that was meant for the field that has gone.
      wait(3s)
    }
  }
}

// Forward then leaves the drawing screen, even from inside a field.
fn open_after_trial(browser: Str) -> BrowserTab {
  tab = open_page("/?reef=1&draft=drawing", browser: browser)
  tab.click("Try it")
  tab.back()
  tab
}

fn expect_page_gives_saved_draft(tab: BrowserTab) {
  draft = saved_draft(tab)
  for label in Label.all {
    (text, in_words) = match label {
      :name => (Text(draft.name), "“{draft.name}”")
      :goal => ("{draft.design.goal}", "{draft.design.goal}")
      :par => draft.par.map(par => ("{par}", "{par}")) else ("", "empty")
    }

    is_refused = refusal(tab).starts_with("The {label.name} ")
    if is_refused {
      expect refusal(tab).starts_with("The {label.name} is back to {in_words},")
    }

    // Only a field that's being typed in may hold anything else, and the page has to say so.
    if not (is_refused and tab.is_focused(label.text)) {
      expect tab.value(label.text).trim() == text
    }
  }
}

test "typing over is as if Enter came first, and the page gives what the draft has" (
  first: Label,
  second: Label,
  acts: Acts,
) {
  set_time_limit(120s)
  (hasty, careful) = (open_after_trial("hasty"), open_after_trial("careful"))
  for (is_first, act) in acts {
    label = if is_first { first } else { second }

    // An empty field has no text to type over.
    if act is :type_over(_) | :delete_and_type(_) and careful.value(label.text) != "" {
      perform(careful, label, :enter)
    }

    for tab in [hasty, careful] { perform(tab, label, act) }
    expect saved_draft(hasty) == saved_draft(careful) and hasty.screen() == careful.screen()
    expect_page_gives_saved_draft(hasty)
  }
}
