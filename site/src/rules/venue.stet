// Where a game is played.
import ./charts { Chart }
import ./draft { Draft }
import ./shared_reef { SharedReef }
import ./uncharted { ReefNumber, chart_for }

pub type Venue = numbered(ReefNumber) | drawn(SharedReef) | trial(Draft)

pub fn Venue.chart(self) -> Chart {
  match self {
    :numbered(number) => chart_for(number)
    :drawn(shared) => shared.chart()
    :trial(draft) => draft.chart("This is a trial of your draft.", [])
  }
}

// A drawn reef's name and par don't make it another reef.
pub fn Venue.is_same_reef(self, other: Venue) -> Bool {
  match (self, other) {
    (:numbered(a), :numbered(b)) => a == b
    (:drawn(a), :drawn(b)) => a.draft.design == b.draft.design
    else => false
  }
}
