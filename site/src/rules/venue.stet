// Where a game is played.
import ./charts { Chart }
import ./draft { Draft }
import ./shared_reef { SharedReef }
import ./uncharted { ReefNumber, chart_for }

pub type Venue = numbered(ReefNumber) | drawn(SharedReef) | trial(Draft)

pub fn Venue.chart(self) -> Chart {
  match self {
    :numbered(number) => chart_for(number)
    :drawn(shared) => shared.chart()
    :trial(draft) => draft.chart("This is a trial of your draft.", [])
  }
}

// A trial has the draft's present name and par, while the draft has the trial's map and goal.
pub fn Venue.given(self, draft: Draft) -> Venue {
  // No edit to the draft changes the map or the goal under a game, or any reef but a trial.
  claim if self is :trial(began) {
    result is :trial(now) and now.design == began.design
  } else {
    result == self
  }

  // A trial gives the draft whenever it can, and otherwise just what it began with.
  claim if result is :trial(now) {
    if now.design == draft.design { now == draft } else { result == self }
  }

  if self is :trial(began) and began.design == draft.design { :trial(draft) } else { self }
}

// A drawn reef's name and par don't make it another reef.
pub fn Venue.is_same_reef(self, other: Venue) -> Bool {
  match (self, other) {
    (:numbered(a), :numbered(b)) => a == b
    (:drawn(a), :drawn(b)) => a.draft.design == b.draft.design
    else => false
  }
}
