// The shortest win on each map and goal that the draft has had, so that undoing an edit finds its
// win again, even after the edited draft has been won too.
import json { Json }
import ./draft { Draft }
import ./shared_reef { SharedReef }
import ./swell { Swell }

// `routes` is keyed by the design's id.
pub type TrialWins { routes: Map<Text, List<Swell>> = Map() }

pub TrialWins is Json

pub fn TrialWins.new() -> TrialWins { TrialWins {} }

// It's none until the draft has been won. A saved win is replayed, and never taken on trust.
pub fn TrialWins.shareable(self, draft: Draft) -> SharedReef? {
  claim if result is some(shared) { shared.draft == draft }

  SharedReef.checked(draft, try @routes.get(draft.design.id()))
}

pub fn TrialWins.record(edit self, win: SharedReef) {
  spec before = old @shareable(win.draft)
  claim @shareable(win.draft)
    == if before is some(best) and best.route.size <= win.route.size { best } else { win }
  claim every other: Draft {
    if other.design != win.draft.design { @shareable(other) == old @shareable(other) }
  }

  if @shareable(win.draft) is some(best) and best.route.size <= win.route.size { return }
  @routes[win.draft.design.id()] = win.route
}

pub proof fn renaming_keeps_the_win(wins: TrialWins, draft: Draft, renamed: Draft) {
  require renamed.design == draft.design
  claim wins.shareable(renamed)?.route == wins.shareable(draft)?.route
}
