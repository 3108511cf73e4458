// The shortest win on each map and goal that the draft has had, so that undoing an edit finds its
// win again, even after the edited draft has been won too.
import json { Json }
import ./design { Design }
import ./draft { Draft, Par }
import ./shared_reef { SharedReef, counts_as_win, longest_win }
import ./swell { Swell }

// `routes` is keyed by the design's id.
pub type TrialWins { routes: Map<Text, List<Swell>> = Map() }

pub TrialWins is Json

pub fn TrialWins.new() -> TrialWins { TrialWins {} }

// It's none until the design has been won. A saved win is replayed, and never taken on trust.
pub fn TrialWins.shortest(self, design: Design) -> List<Swell>? {
  claim if result is some(route) { counts_as_win(design, route) }

  route = try @routes.get(design.id())
  if counts_as_win(design, route) { route } else { none }
}

// It's none until the draft has been won in its par.
pub fn TrialWins.shareable(self, draft: Draft) -> SharedReef? {
  claim if result is some(shared) {
    shared.draft == draft and shared.route == @shortest(draft.design)
  }

  claim (result is not none)
    == (@shortest(draft.design) is some(route) and route.size <= (draft.par else 30))

  SharedReef.checked(draft, try @shortest(draft.design))
}

// `most_swells` is how long a win may be for the draft to be shared.
pub type Readiness =
  | ready(SharedReef)
  | not_won(most_swells: Int)
  | over_par(shortest_win: Size, par: Int)

// The answer of `shareable`, with the reason if that's no. The Share button and each sentence about
// sharing all go by this, so they can't disagree.
pub fn TrialWins.readiness(self, draft: Draft) -> Readiness {
  claim match result {
    :ready(shared) => @shareable(draft) == shared
    :not_won(most_swells) => @shortest(draft.design) is none and most_swells == (draft.par else 30)
    :over_par(shortest_win, par) =>
      @shortest(draft.design)?.size == shortest_win and draft.par == par and shortest_win > par
  }

  if @shareable(draft) is some(shared) { return :ready(shared) }
  most_swells: Int = draft.par else longest_win
  route = @shortest(draft.design) else return :not_won(most_swells)
  :over_par(route.size, most_swells)
}

pub fn TrialWins.record(edit self, design: Design, route: [Swell]) {
  require counts_as_win(design, route)
  spec before = old @shortest(design)
  claim if before is some(best) and best.size <= route.size {
    @shortest(design) == best
  } else {
    @shortest(design) == route
  }

  claim every other: Design {
    if other != design { @shortest(other) == old @shortest(other) }
  }

  if @shortest(design) is some(best) and best.size <= route.size { return }
  @routes[design.id()] = route
}

pub proof fn renaming_keeps_the_win(wins: TrialWins, draft: Draft, renamed: Draft) {
  require renamed.design == draft.design and renamed.par == draft.par
  claim wins.shareable(renamed)?.route == wins.shareable(draft)?.route
}

// A par that's too low only holds the win back, and any that allows for it gives the same win.
pub proof fn changing_par_keeps_the_win(wins: TrialWins, draft: Draft, par: Par?) {
  claim if wins.shareable(draft) is some(shared) and shared.route.size <= (par else 30) {
    wins.shareable(Draft { ..draft, par })?.route == shared.route
  }
}
