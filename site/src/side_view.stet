// The side view of one lane, and the choice of which lane that is.
import browser
import icons { Icon }
import ./picture/section { Section, draw_section }
import ./play
import ./rules/grid { Place }
import ./rules/prospect { busiest_lane }
import ./words { describe_lane, lane_name }

// The square that the player is looking at. If there's none, the busiest lane is shown.
pub var inspected: Place? = none

pub live lane = if @inspected is some(place) {
  play.aim.side.lane_of(place)
} else {
  busiest_lane(play.shown.reef, play.aim)
}

pub fn inspect(place: Place) { @inspected = place }

task follow_aim {
  restart on play.aim, play.venue

  @inspected = none
}

pub fn shift_lane(by: Int) {
  side = play.aim.side
  @inspected = side.place((@lane + by).floor_mod(side.lane_count), 0)
}

pub view SideView() {
  <section class="side-view">
    <header>
      <h3>"{lane_name(play.aim.side, @lane)}, from the side"</h3>
      <button class="ghost icon small" aria-label="Previous lane" on.click={shift_lane(-1)}>
        <Icon name={icons.chevron_left}/>
      </button>
      <button class="ghost icon small" aria-label="Next lane" on.click={shift_lane(1)}>
        <Icon name={icons.chevron_right}/>
      </button>
    </header>
    <canvas
      id="section"
      width="800"
      height="352"
      aria-hidden="true"
      on.mount={await animate(element)}
    ></canvas>
    <p>{describe_lane(play.shown.reef, play.aim, @lane)}</p>
  </section>
}

fn animate(canvas: HTMLCanvasElement) {
  pen = canvas.get_context("2d") else return
  loop {
    now = await Window.next_frame()
    clock = if play.prefers_stillness() { 0.0 } else { now / 1000.0 }
    draw_section(pen, Section { reef: play.shown.reef, swell: play.aim, lane: @lane }, clock)
  }
}
