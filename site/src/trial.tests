// Trials of the draft: which wins count, and what a trial shows while another tab edits the draft.
import test_tabs { css }
import ./drawer {
  map_of, open_draft, open_drawing, share_with_friend, start_drawing, status, use_on, win_trial,
}
import ./player { address_of, card, heading, only_text, send_route, shown_hint, shown_map, tally }
import ./rules/draft { Draft }
import ./rules/helpers { steps, steps_with_par }
import ./saves { draft_key, store_draft }
import ./tabs { open_page }

with test_tabs

const not_yet = "To share it, first win a trial in at most 30 swells."

fn ready(par: Int) -> Text { "It's ready to share. Your shortest win makes it par {par}." }

test "a trial has no par or stars, and its shortest win is kept, and nothing else" {
  tab = open_draft(steps())
  tab.reload()
  expect status(tab) == not_yet
  tab.click("Try it")
  expect heading(tab) == "Trial Steps" and tally(tab) == ["0 of 2 squares", "0", "0 of 2 rubble"]
  send_route(tab, "W3")
  expect tab.is_visible("The coral is buried") and status(open_drawing()) == not_yet
  tab.click("Take it back")
  send_route(tab, "W1 W1")
  expect card(tab) == "Built in 2 swells. It's ready to share."
  expect tab.count(css(".stars")) == 0 and tally(tab)[1] == "2"
  tab.click("Play again")
  send_route(tab, "E1 W1 W1")
  tab.click("Back to drawing")
  expect shown_map(tab) == map_of(steps())
  tab.reload()
  expect status(tab) == ready(2)
  win_trial(tab, "W2")
  expect status(tab) == ready(1)
  expect tab.stored_keys(:local) == [draft_key, "breakers-draft-wins"]
}

test "a reload begins the trial again" {
  tab = open_draft(steps())
  tab.click("Try it")
  send_route(tab, "W1")
  tab.reload()
  expect heading(tab) == "Trial Steps" and tally(tab)[1] == "0" and tab.is_disabled("Undo")
}

test "a win counts just while the map and goal are as they were" {
  tab = open_draft(steps())
  win_trial(tab, "W1 W1")
  use_on(tab, "Add coral", "D4")
  expect status(tab) == not_yet
  tab.click("Undo")
  expect status(tab) == ready(2)

  // A win on the edited draft doesn't cost the first its own.
  tab.click("Redo")
  win_trial(tab, "W2")
  expect status(tab) == ready(1)
  tab.click("Undo")
  tab.type("Name", "Île <b>&#%?+ 🐢")
  expect status(tab) == ready(2)
  tab.type("Goal", "3")
  expect status(tab) == not_yet
  tab.click("Try it")
  tab.click("Hint")
  expect shown_hint(tab) == "The hint finds no way to build this island, though there may be one."
}

test "an edit that the old swells would still win needs a new trial" {
  tab = open_draft(steps())
  win_trial(tab, "W2")
  use_on(tab, "Add coral", "A1")
  expect status(tab) == not_yet
  use_on(tab, "Remove coral", "A1")
  expect status(tab) == ready(1)
  tab.type("Goal", "1")
  expect status(tab) == not_yet
}

test "a win of 31 swells doesn't count, but one of 30 does, and hints then follow it" {
  tab = open_draft(steps())
  tab.click("Try it")
  send_route(tab, "E1 ".repeat(30) + "W2")
  expect card(tab) == "Built in 31 swells. {not_yet}"
  for _ in 0..2 { tab.press("z") }
  send_route(tab, "W2")
  tab.click("Play again")
  tab.click("Hint")
  expect shown_hint(tab) == "Try a small swell from the east. Then 29 more will do it."
  tab.click("Back to drawing")
  expect status(tab) == ready(30)
}

test "a trial of a copy leaves the reef that it copies alone" {
  tab = open_page("/?reef=1")
  send_route(tab, "W1")
  start_drawing(tab)
  tab.click("Copy in First Light")
  expect status(tab) == not_yet
  win_trial(tab, "W2")
  expect status(tab) == ready(1) and tab.is_visible("Copy in First Light")
  tab.visit("/?reef=1")
  expect tally(tab)[1] == "1 par 1"
}

test "a saved win that doesn't win counts for nothing, and a real one replaces it" {
  tab = open_draft(steps())
  forged = `{"routes":{"` + steps().design.id() + `":[{"side":"west","size":"small"}]}}`
  tab.store(:local, "breakers-draft-wins", forged.replace("small", "medium"))
  expect status(tab) == ready(1)
  tab.store(:local, "breakers-draft-wins", forged)
  expect status(tab) == not_yet
  win_trial(tab, "W1 W1")
  expect status(tab) == ready(2)
}

test "a win counts for the draft that was tried, even if another tab has edited it since" {
  (first, second) = (open_draft(steps()), open_drawing())
  first.click("Try it")
  use_on(second, "Add coral", "A1")
  send_route(first, "W2")
  expect status(second) == not_yet
  second.click("Undo")
  expect status(second) == ready(1)
}

test "a trial takes up the draft's new name and par, and goes on" {
  (trial, other) = (open_draft(steps_with_par(1)), open_drawing())
  trial.click("Try it")
  send_route(trial, "W1")
  other.type("Par", "4")
  other.type("Name", "Stairs")
  expect heading(trial) == "Trial Stairs" and tally(trial)[1] == "1"
  send_route(trial, "W1")
  expect card(trial) == "Built in 2 swells. It's ready to share."
  friend = share_with_friend(trial)
  expect heading(friend) == "Drawn reef Stairs" and tally(friend)[1] == "0 par 4"
  other.type("Par", "1")
  expect not trial.is_visible("Share")
  expect card(trial) == "Built in 2 swells. To share it, win in 1 or raise the par."
  trial.click("Keep drawing")
  expect trial.value("Par") == "1"
}

test "a new name leaves a trial's hint and side view as they were" {
  (trial, other) = (open_draft(steps()), open_drawing())
  for target in ["Try it", "Hint", "Previous lane"] { trial.click(target) }
  (hint, lane) = (shown_hint(trial), only_text(trial, ".side-view h3"))
  other.type("Name", "Stairs")
  expect heading(trial) == "Trial Stairs" and shown_hint(trial) == hint
  expect only_text(trial, ".side-view h3") == lane
}

test "a trial whose map has changed shares what it began with" {
  (trial, other) = (open_draft(steps()), open_drawing())
  trial.click("Try it")
  send_route(trial, "W1")
  use_on(other, "Add coral", "A1")
  other.type("Name", "Stairs")
  send_route(trial, "W1")
  friend = share_with_friend(trial)
  expect heading(friend) == "Drawn reef Steps" and tally(friend)[1] == "0 par 2"
  expect shown_map(friend) == map_of(steps())
  expect status(other) == not_yet
}

type LowPar = Int where 1 <= it <= 3

type Edit = rename(is_stairs: Bool) | set_par(LowPar?) | set_coral(Bool) | set_goal(is_two: Bool)

// After an edit, the trial's Share dialog may be opened, and is then left open.
type Edits = List<(Edit, Bool)> where it.size <= 6

test "whatever another tab does, a trial's heading, card and Share give the one reef" (
  edits: Edits,
) {
  set_time_limit(120s)
  other = open_page("/?reef=1&draft=drawing")
  store_draft(other, steps_with_par(3))
  trial = open_page("/?reef=1&draft=trial")
  send_route(trial, "W1 W1")
  var name = "Steps", par: Int? = 3, has_coral = false, has_goal = true, is_offered = false
  for (change, presses_share) in edits {
    match change {
      :rename(is_stairs) => {
        name = if is_stairs { "Stairs" } else { "Steps" }
        other.type("Name", name)
      }
      :set_par(chosen) => {
        par = chosen
        other.type("Par", chosen.map(it => "{it}") else " ")
      }
      :set_coral(is_there) => {
        has_coral = is_there
        use_on(other, if is_there { "Add coral" } else { "Remove coral" }, "A1")
      }
      :set_goal(is_two) => {
        has_goal = is_two
        other.type("Goal", if is_two { "2" } else { "5" })
      }
    }

    wanted = if has_goal and not has_coral {
      Draft { ..steps(name: name), par }
    } else {
      steps_with_par(3)
    }

    is_ready = wanted.par != 1
    expect heading(trial) == "Trial {wanted.name}" and tally(trial)[1] == "2"
    expect card(trial).ends_with("It's ready to share.") == is_ready
    expect trial.count(css(".ending button", text: "Share")) == if is_ready { 1 } else { 0 }
    if is_ready and presses_share and not is_offered { trial.click("Share") }
    is_offered = is_ready and (is_offered or presses_share)
    expect trial.count(css("dialog")) == if is_offered { 1 } else { 0 }
    if is_offered {
      expect trial.texts(css("dialog p"))[0]
        .ends_with("{wanted.name}, and try to beat your par of {wanted.par else 2}.")
      expect trial.value("Address").ends_with(address_of(wanted, "W1 W1"))
    }
  }
}
