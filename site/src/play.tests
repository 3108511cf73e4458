// Sending swells, and Undo, Redo and Restart.
import random { Rng }
import test_tabs { open_tab, wait }
import ./player { rows_of, send_all, send_route, shown_map, tally }
import ./rules/helpers { played }
import ./rules/swell { every_swell }
import ./tabs { open_page }

with test_tabs

test "two small swells wash the first reef's rubble onto its shoal" {
  tab = open_tab("/")
  expect tally(tab) == ["0 of 3 squares", "0 par 1", "0 of 3 rubble"]
  send_route(tab, "W1")
  expect tally(tab) == ["0 of 3 squares", "1 par 1", "0 of 3 rubble"]
  send_route(tab, "W1")
  expect tally(tab) == ["3 of 3 squares", "2 par 1, best 2", "0 of 3 rubble"]
}

test "rubble that's swept off the map is counted, and Undo brings it back" {
  tab = open_tab("/")

  // The heap on C3 goes south to C6, and then west over the edge.
  send_route(tab, "N3")
  expect tally(tab) == ["0 of 3 squares", "1 par 1", "0 of 3 rubble"]
  send_route(tab, "E3")
  expect tally(tab) == ["0 of 3 squares", "2 par 1", "1 of 3 rubble"]
  tab.click("Undo")
  expect tally(tab) == ["0 of 3 squares", "1 par 1", "0 of 3 rubble"]
}

test "Restart goes back to the start, and Redo replays the swells until a new one is sent" {
  tab = open_tab("/")
  expect tab.is_disabled("Undo") and tab.is_disabled("Redo") and tab.is_disabled("Restart")
  send_route(tab, "W1")
  send_route(tab, "N1")
  tab.click("Restart")
  expect tally(tab)[1] == "0 par 1" and tab.is_disabled("Undo")
  tab.click("Redo")
  expect tally(tab)[1] == "1 par 1" and tab.is_enabled("Redo")
  send_route(tab, "S1")
  expect tab.is_disabled("Redo")
}

test "the tally waits for the wave to pass" {
  tab = open_tab("/")
  tab.click("Medium swell from the west")
  wait(500ms)
  expect tab.is_visible("Here it comes…") and tally(tab)[0] == "0 of 3 squares"
  wait(2s)
  expect not tab.is_visible("Here it comes…") and tally(tab)[0] == "3 of 3 squares"
}

test "Undo calls back a swell that's still rolling" {
  tab = open_tab("/")
  tab.click("Medium swell from the west")
  wait(800ms)
  tab.click("Undo")
  expect not tab.is_visible("Here it comes…")
  wait(3s)

  // That swell would have won, and a win is saved as it's sent.
  expect tally(tab)[..2] == ["0 of 3 squares", "0 par 1, best 1"]
}

test "Redo with nothing to redo lets a swell roll on" {
  tab = open_tab("/")
  for key in ["enter", "y"] { tab.press(key) }
  expect tab.is_visible("Here it comes…")
}

test "with reduced motion, a swell takes effect at once" {
  tab = open_page("/", is_still: true)
  tab.click("Medium swell from the west")
  expect tally(tab)[0] == "3 of 3 squares"
}

type Step = send(Swell) | undo | redo | restart | reload

// Mostly swells, so that some games run long.
fn pick_step(edit rng: Rng) -> Step {
  match rng.below(30) {
    0 => :reload
    1 | 2 => :restart
    3..=7 => :undo
    8..=13 => :redo
    else => :send(every_swell[rng.below(every_swell.size)])
  }
}

// The model is just a list of the swells that were sent, how many of them still stand, and the
// length of each win. Reef 1 is easily won by chance.
test "whatever is pressed, the page shows what the standing swells made of the reef" {
  set_time_limit(120s)
  (reef_number, par, supply) = each((5, 3, 12), (1, 1, 3))
  var rng = random.new(each(1..=4))
  start = charts[reef_number - 1].new_game()
  tab = open_page("/?reef={reef_number}")
  var sent = List<Swell>(), standing = 0, wins = List<Int>()
  for _ in 0..50 {
    match pick_step(edit rng) {
      :send(swell) => if played(start, sent[..standing]).outcome() == :building {
        send_all(tab, [swell])
        sent = sent[..standing] + [swell]
        standing += 1
        if played(start, sent).outcome() == :nesting { wins.push(standing) }
      }
      :undo => {
        tab.press("z")
        standing = max(standing - 1, 0)
      }
      :redo => {
        tab.press("y")
        standing = min(standing + 1, sent.size)
      }
      :restart => {
        tab.press("r")
        standing = 0
      }
      :reload => {
        tab.reload()
        if played(start, sent[..standing]).outcome() == :nesting { standing = 0 }
        sent.truncate(standing)
      }
    }

    reef = played(start, sent[..standing]).reef
    on_map = reef.squares.sum(square => square.rubble)
    fewest = wins.min().map(swells => ", best {swells}") else ""
    expect tally(tab)[1..]
      == ["{standing} par {par}{fewest}", "{supply - on_map} of {supply} rubble"]
    expect shown_map(tab) == rows_of(reef)
  }
}

test "a game of over a thousand swells is kept whole, and Restart goes right back to its start" {
  set_time_limit(120s)
  tab = open_page("/")
  tab.focus("Small swell from the east")
  for _ in 0..1001 {
    tab.press("enter")
    wait(450ms)
  }

  wait(3s)
  expect tally(tab)[1] == "1001 par 1"
  tab.click("Restart")
  expect tally(tab)[1] == "0 par 1"
  for _ in 0..1001 { tab.press("y") }
  tab.reload()
  expect tally(tab)[1] == "1001 par 1"
  tab.click("Restart")
  expect tally(tab)[1] == "0 par 1"
}
