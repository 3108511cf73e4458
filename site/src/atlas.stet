// The dialog in which to choose a reef.
import browser
import icons { Icon }
import router
import ./address { Destination }
import ./collection
import ./ending { StarRating }
import ./picture/map { draw_thumbnail }
import ./play
import ./progress
import ./rules/charts { charts }
import ./rules/game { stars_for }
import ./rules/reef_code { read_code }
import ./rules/uncharted { last_reef }
import ./sheet { Sheet }

pub view Atlas(on.close) {
  <Sheet title="Choose a reef" on.close={on.close()}>
    <header>
      <p>"Or make your own, and challenge a friend."</p>
      <button
        on.click={
          address.go_to(:drawing)
          on.close()
        }
      >
        <Icon name={icons.pencil}/>"Draw a reef"
      </button>
    </header>
    <ol class="atlas">
      for number in 1..=charts.size {
        <li><ChartLink reef={:numbered(number)} on.open={on.close()}/></li>
      }
    </ol>
    <footer>
      <p>"There are many more beyond these. To share one, send its address."</p>
      <button
        on.click={
          router.push("?reef={charts.size + 1 + Random.below(last_reef - charts.size)}")
          on.close()
        }
      >
        <Icon name={icons.compass}/>"Find an uncharted reef"
      </button>
    </footer>
    <DrawnReefs on.open={on.close()}/>
  </Sheet>
}

view DrawnReefs(on.open) {
  // A button that removes its own reef leaves the focus here.
  <section class="drawn" tabindex="-1" aria-label="Drawn reefs">
    <h3>"Drawn reefs"</h3>
    if collection.listings.is_empty() {
      <p>"The drawn reefs that you share or play will be listed here."</p>
    } else {
      <ol class="atlas">
        for listing in collection.listings {
          shared = read_code(listing.code) else continue
          <li>
            <ChartLink reef={:drawn(shared)} on.open={on.open()}/>
            <button
              class="remove icon small"
              aria-label="Remove {shared.draft.name}"
              on.click={collection.remove(listing.id)}
            >
              <Icon name={icons.x}/>
            </button>
          </li>
        }
      </ol>
    }
  </section>
}

view ChartLink(reef: Destination, on.open) {
  live venue = reef.venue()
  live chart = @venue.chart()

  <a
    href={address.of(reef)}
    aria-current={if address.screen == :playing and @venue.is_same_reef(play.venue) { "page" }}
    on.click={on.open()}
  >
    <canvas
      width="345"
      height="285"
      aria-hidden="true"
      on.mount={
        draw_thumbnail(element, @chart.reef)
        element.on_contextrestored(_ => draw_thumbnail(element, @chart.reef))
      }
    ></canvas>
    <strong>
      if reef is :numbered(number) { "{number}. {@chart.name}" } else { <bdi>{@chart.name}</bdi> }
    </strong>
    <small>
      if progress.best_at(@venue) is some(best) {
        "Best {best}, par {@chart.par()}"
        <StarRating stars={stars_for(best, @chart.par())}/>
      } else {
        "Par {@chart.par()}"
      }
    </small>
  </a>
}
