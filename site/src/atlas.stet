// The dialog in which to choose a reef.
import browser
import icons { Icon }
import router
import ./ending { StarRating }
import ./picture/map { draw_thumbnail }
import ./play
import ./progress
import ./rules/charts { Chart, charts }
import ./rules/game { stars_for }
import ./rules/uncharted { last_reef }
import ./sheet { Sheet }

pub view Atlas(on.close) {
  <Sheet title="Choose a reef" on.close={on.close()}>
    <ol class="atlas">
      for index, chart in charts key index {
        <li><ChartLink number={index + 1} chart={chart} on.open={on.close()}/></li>
      }
    </ol>
    <footer>
      <p>"There are many more beyond these. To share one, send its address."</p>
      <button
        on.click={
          router.push("?reef={charts.size + 1 + Random.below(last_reef - charts.size)}")
          on.close()
        }
      >
        <Icon name={icons.compass}/>"Find an uncharted reef"
      </button>
    </footer>
  </Sheet>
}

view ChartLink(number: Int, chart: Chart, on.open) {
  <a
    href="?reef={number}"
    aria-current={if play.venue is :numbered(open) and open == number { "page" }}
    on.click={on.open()}
  >
    <canvas
      width="345"
      height="285"
      aria-hidden="true"
      on.mount={draw_thumbnail(element, chart.reef)}
    ></canvas>
    <strong>"{number}. {chart.name}"</strong>
    <small>
      if progress.logbook.fewest_swells.get(number) is some(best) {
        "Best {best}, par {chart.par()}"
        <StarRating stars={stars_for(best, chart.par())}/>
      } else {
        "Par {chart.par()}"
      }
    </small>
  </a>
}
