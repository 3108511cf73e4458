// The keyboard's shortcuts. Enter and Space need none, since the aimed swell's button has the
// focus, or in drawing, the chosen square's.
import widgets/shortcuts { Command }
import ./address
import ./drafting
import ./easel
import ./play
import ./rules/design { Tool }
import ./rules/grid { Side }
import ./rules/swell { Strength, Swell }
import ./side_view
import ./swell_buttons { aim_and_focus, show_hint }

pub type Order = aim(Side) | size(Strength) | shift_lane(by: Int) | undo | redo | restart | hint

pub const commands: List<Command<Order>> = [
  Command { id: :aim(:north), label: "Aim from the north", keys: "up" },
  Command { id: :aim(:east), label: "Aim from the east", keys: "right" },
  Command { id: :aim(:south), label: "Aim from the south", keys: "down" },
  Command { id: :aim(:west), label: "Aim from the west", keys: "left" },
  Command { id: :size(:small), label: "Small", keys: "1" },
  Command { id: :size(:medium), label: "Medium", keys: "2" },
  Command { id: :size(:large), label: "Large", keys: "3" },
  // Tab can't stand in for these, since it aims at each swell that it passes.
  Command { id: :shift_lane(-1), label: "Previous lane", keys: "p" },
  Command { id: :shift_lane(1), label: "Next lane", keys: "n" },
  Command { id: :hint, label: "Hint", keys: "h" },
  Command { id: :undo, label: "Undo", keys: "z" },
  Command { id: :redo, label: "Redo", keys: "y" },
  Command { id: :restart, label: "Restart", keys: "r" },
]

pub type DrawingOrder = move(toward: Side) | pick(Tool) | undo | redo | try_it

pub const drawing_commands: List<Command<DrawingOrder>> = [
  Command { id: :move(:north), label: "Move north", keys: "up" },
  Command { id: :move(:east), label: "Move east", keys: "right" },
  Command { id: :move(:south), label: "Move south", keys: "down" },
  Command { id: :move(:west), label: "Move west", keys: "left" },
  Command { id: :pick(:floor(1)), label: "Floor 1", keys: "1" },
  Command { id: :pick(:floor(2)), label: "Floor 2", keys: "2" },
  Command { id: :pick(:floor(3)), label: "Floor 3", keys: "3" },
  Command { id: :pick(:floor(4)), label: "Floor 4", keys: "4" },
  Command { id: :pick(:floor(5)), label: "Floor 5", keys: "5" },
  Command { id: :pick(:add_rubble), label: "Add rubble", keys: "r" },
  Command { id: :pick(:remove_rubble), label: "Remove rubble", keys: "shift+r" },
  Command { id: :pick(:add_coral), label: "Add coral", keys: "c" },
  Command { id: :pick(:remove_coral), label: "Remove coral", keys: "shift+c" },
  Command { id: :undo, label: "Undo", keys: "z" },
  Command { id: :redo, label: "Redo", keys: "y" },
  Command { id: :try_it, label: "Try it", keys: "t" },
]

var listener = shortcuts.Listener()

pub fn press(event: KeyEvent) {
  if address.screen == :drawing { press_in_drawing(event) } else { press_in_play(event) }
}

fn press_in_drawing(event: KeyEvent) {
  order = @listener.press(event, drawing_commands) else return
  match order {
    :move(toward) => easel.move_cursor(toward)
    :pick(tool) => easel.pick_and_focus(tool)
    :undo => drafting.take_back()
    :redo => drafting.redo()
    :try_it => address.go_to(:trial)
  }
}

fn press_in_play(event: KeyEvent) {
  order = @listener.press(event, commands) else return
  match order {
    :aim(side) => aim_and_focus(Swell { ..play.aim, side })
    :size(size) => aim_and_focus(Swell { ..play.aim, size })
    :shift_lane(by) => side_view.shift_lane(by)
    :undo => play.take_back()
    :redo => play.redo()
    :restart => play.start_over()
    :hint => show_hint()
  }
}
