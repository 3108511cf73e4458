// Where a game is played.
import ./charts { Chart }
import ./shared_reef { SharedReef }
import ./uncharted { ReefNumber, chart_for }

pub type Venue = numbered(ReefNumber) | drawn(SharedReef)

pub fn Venue.chart(self) -> Chart {
  match self {
    :numbered(number) => chart_for(number)
    :drawn(shared) => shared.chart()
  }
}
