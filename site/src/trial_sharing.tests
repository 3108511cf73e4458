// What a trial shows and shares while another tab edits the draft.
import test_tabs { BrowserTab, css }
import ./drawer { map_of, open_draft, open_drawing, shown_map, use_on }
import ./player { heading, send_route, tally }
import ./rules/helpers { steps, steps_with_par }
import ./sharing { share_with_friend }
import ./trial { status }

with test_tabs

fn card(tab: BrowserTab) -> Text { tab.texts(css(".ending p"))[0] }

test "a trial takes up the draft's new name and par, and goes on" {
  (trial, other) = (open_draft(steps_with_par(1)), open_drawing())
  trial.click("Try it")
  send_route(trial, "W1")
  other.type("Par", "4")
  other.type("Name", "Stairs")
  expect heading(trial) == "Trial Stairs" and tally(trial)[1] == "1"
  send_route(trial, "W1")
  expect card(trial) == "Built in 2 swells. It's ready to share."
  friend = share_with_friend(trial)
  expect heading(friend) == "Drawn reef Stairs" and tally(friend)[1] == "0 par 4"
  other.type("Par", "1")
  expect not trial.is_visible("Share")
  expect card(trial) == "Built in 2 swells. To share it, win in 1 or raise the par."
}

test "a trial whose map has changed shares what it began with" {
  (trial, other) = (open_draft(steps()), open_drawing())
  trial.click("Try it")
  send_route(trial, "W1")
  use_on(other, "Add coral", "A1")
  other.type("Name", "Stairs")
  send_route(trial, "W1")
  friend = share_with_friend(trial)
  expect heading(friend) == "Drawn reef Steps" and tally(friend)[1] == "0 par 2"
  expect shown_map(friend) == map_of(steps())
  expect status(other) == "To share it, first win a trial in at most 30 swells."
}
