// The keyboard's shortcuts. Enter and Space need none, since the aimed swell's button has the
// focus.
import widgets/shortcuts { Command }
import ./play
import ./rules/grid { Side }
import ./rules/swell { Strength, Swell }
import ./side_view
import ./swell_buttons { aim_and_focus, show_hint }

pub type Order = aim(Side) | size(Strength) | shift_lane(by: Int) | undo | redo | restart | hint

pub const commands: List<Command<Order>> = [
  Command { id: :aim(:north), label: "Aim from the north", keys: "up" },
  Command { id: :aim(:east), label: "Aim from the east", keys: "right" },
  Command { id: :aim(:south), label: "Aim from the south", keys: "down" },
  Command { id: :aim(:west), label: "Aim from the west", keys: "left" },
  Command { id: :size(:small), label: "Small", keys: "1" },
  Command { id: :size(:medium), label: "Medium", keys: "2" },
  Command { id: :size(:large), label: "Large", keys: "3" },
  // Tab can't stand in for these, since it aims at each swell that it passes.
  Command { id: :shift_lane(-1), label: "Previous lane", keys: "p" },
  Command { id: :shift_lane(1), label: "Next lane", keys: "n" },
  Command { id: :hint, label: "Hint", keys: "h" },
  Command { id: :undo, label: "Undo", keys: "z" },
  Command { id: :redo, label: "Redo", keys: "y" },
  Command { id: :restart, label: "Restart", keys: "r" },
]

var listener = shortcuts.Listener()

pub fn press(event: KeyEvent) {
  order = @listener.press(event, commands) else return
  match order {
    :aim(side) => aim_and_focus(Swell { ..play.aim, side })
    :size(size) => aim_and_focus(Swell { ..play.aim, size })
    :shift_lane(by) => side_view.shift_lane(by)
    :undo => play.take_back()
    :redo => play.redo()
    :restart => play.start_over()
    :hint => show_hint()
  }
}
