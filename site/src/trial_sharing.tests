// What a trial shows and shares while another tab edits the draft.
import test_tabs { css }
import ./drawer { map_of, open_draft, open_drawing, share_with_friend, status, use_on, win_trial }
import ./player { address_of, card, heading, listed, send_route, shown_map, tally }
import ./rules/draft { Draft }
import ./rules/helpers { steps, steps_with_par }
import ./saves { store_draft }
import ./tabs { open_page }

with test_tabs

test "a trial takes up the draft's new name and par, and goes on" {
  (trial, other) = (open_draft(steps_with_par(1)), open_drawing())
  trial.click("Try it")
  send_route(trial, "W1")
  other.type("Par", "4")
  other.type("Name", "Stairs")
  expect heading(trial) == "Trial Stairs" and tally(trial)[1] == "1"
  send_route(trial, "W1")
  expect card(trial) == "Built in 2 swells. It's ready to share."
  friend = share_with_friend(trial)
  expect heading(friend) == "Drawn reef Stairs" and tally(friend)[1] == "0 par 4"
  other.type("Par", "1")
  expect not trial.is_visible("Share")
  expect card(trial) == "Built in 2 swells. To share it, win in 1 or raise the par."
  trial.click("Keep drawing")
  expect trial.value("Par") == "1"
}

test "a trial whose map has changed shares what it began with" {
  (trial, other) = (open_draft(steps()), open_drawing())
  trial.click("Try it")
  send_route(trial, "W1")
  use_on(other, "Add coral", "A1")
  other.type("Name", "Stairs")
  send_route(trial, "W1")
  friend = share_with_friend(trial)
  expect heading(friend) == "Drawn reef Steps" and tally(friend)[1] == "0 par 2"
  expect shown_map(friend) == map_of(steps())
  expect status(other) == "To share it, first win a trial in at most 30 swells."
}

type LowPar = Int where 1 <= it <= 3

type Edit = rename(is_stairs: Bool) | set_par(LowPar?) | set_coral(Bool) | set_goal(is_two: Bool)

// After an edit, the trial's Share dialog may be opened, and is then left open.
type Edits = List<(Edit, Bool)> where it.size <= 6

test "whatever another tab does, a trial's heading, card and Share give the one reef" (
  edits: Edits,
) {
  set_time_limit(120s)
  other = open_page("/?reef=1&draft=drawing")
  store_draft(other, steps_with_par(3))
  trial = open_page("/?reef=1&draft=trial")
  send_route(trial, "W1 W1")
  var name = "Steps", par: Int? = 3, has_coral = false, has_goal = true, is_offered = false
  for (change, presses_share) in edits {
    match change {
      :rename(is_stairs) => {
        name = if is_stairs { "Stairs" } else { "Steps" }
        other.type("Name", name)
      }
      :set_par(chosen) => {
        par = chosen
        other.type("Par", chosen.map(it => "{it}") else " ")
      }
      :set_coral(is_there) => {
        has_coral = is_there
        use_on(other, if is_there { "Add coral" } else { "Remove coral" }, "A1")
      }
      :set_goal(is_two) => {
        has_goal = is_two
        other.type("Goal", if is_two { "2" } else { "5" })
      }
    }

    wanted = if has_goal and not has_coral {
      Draft { ..steps(name: name), par }
    } else {
      steps_with_par(3)
    }

    is_ready = wanted.par != 1
    expect heading(trial) == "Trial {wanted.name}" and tally(trial)[1] == "2"
    expect card(trial).ends_with("It's ready to share.") == is_ready
    expect trial.count(css(".ending button", text: "Share")) == if is_ready { 1 } else { 0 }
    if is_ready and presses_share and not is_offered { trial.click("Share") }
    is_offered = is_ready and (is_offered or presses_share)
    expect trial.count(css("dialog")) == if is_offered { 1 } else { 0 }
    if is_offered {
      expect trial.texts(css("dialog p"))[0]
        .ends_with("{wanted.name}, and try to beat your par of {wanted.par else 2}.")
      expect trial.value("Address").ends_with(address_of(wanted, "W1 W1"))
    }
  }
}

test "the drawing screen's Share dialog follows the draft too, and what's copied is listed" {
  (first, second) = (open_draft(steps()), open_drawing())
  win_trial(first, "W2")
  first.click("Share")
  first.click("Copy address")
  expect first.is_visible("Copied.")
  second.type("Name", "Stairs")
  expect not first.is_visible("Copied.")
  first.click("Copy address")
  expect (first.copied() else "").ends_with(address_of(steps(name: "Stairs"), "W2"))
  expect listed(second) == ["Stairs Par 1"]
  use_on(second, "Add coral", "A1")
  second.click("Undo")
  expect first.count(css("dialog")) == 0
}
