// The state of play.
import ./rules/charts { charts }

pub var chart = charts[0]
pub var game = charts[0].new_game()
