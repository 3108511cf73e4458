import random { Rng }
import test_tabs { wait }
import ./player { rows_of, send_all, shown_map, tally }
import ./rules/helpers { played }
import ./rules/swell { every_swell }
import ./tabs { open_page }
import ./words { swell_title }

with test_tabs

type Step = send(Swell) | undo | redo | restart | reload

// Mostly swells, so that some games run long.
fn pick_step(edit rng: Rng) -> Step {
  match rng.below(30) {
    0 => :reload
    1 | 2 => :restart
    3..=7 => :undo
    8..=13 => :redo
    else => :send(every_swell[rng.below(every_swell.size)])
  }
}

// The model is just a list of the swells that were sent, how many of them still stand, and the
// length of each win. Reef 1 is easily won by chance.
test "whatever is pressed, the page shows what the standing swells made of the reef" {
  set_time_limit(120s)
  (reef_number, par, supply) = each((5, 3, 12), (1, 1, 3))
  var rng = random.new(each(1..=4))
  start = charts[reef_number - 1].new_game()
  tab = open_page("/?reef={reef_number}")
  var sent = List<Swell>(), standing = 0, wins = List<Int>()
  for _ in 0..50 {
    match pick_step(edit rng) {
      :send(swell) => if played(start, sent[..standing]).outcome() == :building {
        send_all(tab, [swell])
        sent = sent[..standing] + [swell]
        standing += 1
        if played(start, sent).outcome() == :nesting { wins.push(standing) }
      }
      :undo => {
        tab.press("z")
        standing = max(standing - 1, 0)
      }
      :redo => {
        tab.press("y")
        standing = min(standing + 1, sent.size)
      }
      :restart => {
        tab.press("r")
        standing = 0
      }
      :reload => {
        tab.reload()
        if played(start, sent[..standing]).outcome() == :nesting { standing = 0 }
        sent.truncate(standing)
      }
    }

    reef = played(start, sent[..standing]).reef
    on_map = reef.squares.sum(square => square.rubble)
    fewest = wins.min().map(swells => ", best {swells}") else ""
    expect tally(tab)[1..]
      == ["{standing} par {par}{fewest}", "{supply - on_map} of {supply} rubble"]
    expect shown_map(tab) == rows_of(reef)
  }
}

// A double click is two clicks in a row on one button. Any other press is meant.
test "however quickly they come, every press but a double click's second sends its swell" {
  set_time_limit(120s)
  var rng = random.new(each(1..=4))
  tab = open_page("/?reef=5")
  var expected = charts[4].new_game(), clicked: Swell? = none
  for _ in 0..30 {
    // There are only a few to choose from, so that the same swell often comes twice.
    swell = every_swell[3 * rng.below(4)]
    press = ["click", "enter", "space"][rng.below(3)]
    is_double_click = press == "click" and clicked == swell
    if is_double_click or expected.after(swell).outcome() != :building { continue }
    if press == "click" {
      tab.click(swell_title(swell))
      clicked = swell
    } else {
      tab.press_in(swell_title(swell), press)
    }

    expected.send(swell)
    wait(Duration.from_ms(rng.below(300)))
  }

  wait(3s)
  expect expected.swells.size >= 10 and tally(tab)[1] == "{expected.swells.size} par 3"
  expect shown_map(tab) == rows_of(expected.reef)
}

test "a game of over a thousand swells is kept whole, and Restart goes right back to its start" {
  set_time_limit(120s)
  tab = open_page("/")
  tab.focus("Small swell from the east")
  for _ in 0..1001 {
    tab.press("enter")
    wait(450ms)
  }

  wait(3s)
  expect tally(tab)[1] == "1001 par 1"
  tab.click("Restart")
  expect tally(tab)[1] == "0 par 1"
  for _ in 0..1001 { tab.press("y") }
  tab.reload()
  expect tally(tab)[1] == "1001 par 1"
  tab.click("Restart")
  expect tally(tab)[1] == "0 par 1"
}
