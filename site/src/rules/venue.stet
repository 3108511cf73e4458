// Where a game is played.
import ./chart { Chart }
import ./draft { Draft }
import ./shared_reef { SharedReef }
import ./uncharted { ReefNumber, chart_for }

// A trial has the draft as it was when the trial began.
pub type Venue = numbered(ReefNumber) | drawn(SharedReef) | trial(Draft)

pub fn Venue.chart(self) -> Chart {
  match self {
    :numbered(number) => chart_for(number)
    :drawn(shared) => shared.chart()
    :trial(began) => began.chart("This is a trial of your draft.", [])
  }
}

// The draft whose name and par a trial shows and shares. That's the present one while it has the
// trial's map and goal. It's none outside a trial.
pub fn Venue.draft_on_trial(self, present: Draft) -> Draft? {
  // No edit to the draft changes the map or the goal under a game, or any reef but a trial.
  claim if self is :trial(began) { result?.design == began.design } else { result is none }

  // A trial gives the present draft whenever it can, and otherwise just what it began with.
  claim if self is :trial(began) and result is some(tried) {
    if tried.design == present.design { tried == present } else { tried == began }
  }

  :trial(began) = self else return none
  if began.design == present.design { present } else { began }
}

// A drawn reef's name and par don't make it another reef.
pub fn Venue.is_same_reef(self, other: Venue) -> Bool {
  match (self, other) {
    (:numbered(a), :numbered(b)) => a == b
    (:drawn(a), :drawn(b)) => a.draft.design == b.draft.design
    else => false
  }
}
