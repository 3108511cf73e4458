// A drawn reef that's fit to share, since it comes with a win.
import ./chart { Chart }
import ./design { Design }
import ./draft { Draft }
import ./game { Game, game_after }
import ./swell { Swell }

pub const longest_win = 30

// No swell comes after the game is over, and the last one brings the terns.
pub spec fn is_win(start: Game, swells: [Swell]) -> Bool {
  game_after(start, swells, swells.size).outcome() == :nesting
    and every count in 0..swells.size { game_after(start, swells, count).outcome() == :building }
}

// Whether a trial with these swells counts toward sharing its design.
pub fn counts_as_win(design: Design, route: [Swell]) -> Bool {
  claim result == (route.size <= 30 and is_win(design.new_game(), route))

  if route.size > longest_win { return false }
  var game = design.new_game()
  for sent, swell in route {
    invariant game == game_after(design.new_game(), route, sent)
    invariant every count in 0..sent {
      game_after(design.new_game(), route, count).outcome() == :building
    }

    if not game.send(swell) { return false }
  }

  game.outcome() == :nesting
}

// `route` is its maker's win. It's all that shows that the par can be made, so it can't be longer.
pub type SharedReef { pub readonly draft: Draft, pub readonly route: List<Swell> }
  claim @route.size <= 30 and is_win(@draft.design.new_game(), @route)
  claim if @draft.par is some(par) { @route.size <= par }

pub fn SharedReef.checked(draft: Draft, route: [Swell]) -> SharedReef? {
  claim (result is not none)
    == (route.size <= (draft.par else 30) and is_win(draft.design.new_game(), route))
  claim if result is some(shared) { shared.draft == draft and shared.route == route }
  claim every shared: SharedReef {
    if shared.draft == draft and shared.route == route { result == shared }
  }

  if draft.par is some(par) and route.size > par { return none }
  if counts_as_win(draft.design, route) { SharedReef { draft, route } } else { none }
}

pub fn SharedReef.par(self) -> Size { @draft.par else @route.size }

pub fn SharedReef.chart(self) -> Chart {
  claim result.name == @draft.name and result.route == @route
  claim result.reef.squares == @draft.design.squares and result.goal == @draft.design.goal
  claim result.par() == (@draft.par else @route.size) and result.par() == @par()

  note = if @par() == @route.size {
    "Par is its maker's shortest win, so you might beat it."
  } else {
    "Its maker chose the par."
  }

  @draft.chart(note, @route)
}

// Whoever made it, the reef that's played can be won in its par, with no coral buried on the way.
pub proof fn a_shared_reef_can_be_won_in_par(shared: SharedReef) {
  spec chart = shared.chart()
  claim chart.route.size <= chart.par() <= 30
  claim game_after(chart.new_game(), chart.route, chart.route.size).outcome() == :nesting
  claim every count in 0..=chart.route.size {
    every square in game_after(chart.new_game(), chart.route, count).reef.squares {
      not (square.has_coral and square.rubble > 0)
    }
  }
}
