// The map, on two canvases. The seabed is slow to draw and seldom changes, so it has its own.
import browser
import ./address
import ./drafting
import ./layout { height_for, nominal_map_width }
import ./picture/geometry { Point, margin, picture_width, place_under }
import ./picture/map { Scene, draw_map, map_pen }
import ./picture/seabed { draw_grid, draw_seabed }
import ./picture/terns { Colony }
import ./play
import ./rules/grid { rows }
import ./side_view
import ./words { describe_row }

// A map whose nominal width is less than this has its numbers in large print.
const least_width_for_small_print = 560

// `pixels` is how many the canvas has across. The style sheets stretch it to the map's real width.
data Fit { pixels: Int, print_size: F64 }

var fit = measure()

fn measure() -> Fit {
  (across, down) = Window.size()
  width = nominal_map_width(across, down)
  Fit {
    pixels: (F64(width) * window.device_pixel_ratio).to_int_clamped(690, 1840),
    print_size: if width < least_width_for_small_print { 1.5 } else { 1.0 },
  }
}

task follow_window {
  loop {
    await Window.wait_for(["resize"])
    @fit = measure()
  }
}

live is_drawing = address.screen == :drawing
live shown = if @is_drawing { drafting.draft.design.new_game() } else { play.shown }

// The depths that the seabed's canvas shows, or none if it's blank.
var drawn_depths: List<F64>? = none

// Its children are the buttons that lie over the map.
pub view Stage(children: view()) {
  live height = height_for(@fit.pixels)

  <div class="stage">
    // A canvas is wiped when its size changes, so the key starts the drawing afresh.
    <div key={@fit.pixels}>
      <canvas
        id="seabed"
        width={@fit.pixels}
        height={@height}
        aria-hidden="true"
        on.mount={element.on_contextrestored(_ => @drawn_depths = none)}
      ></canvas>
      <canvas
        id="map"
        width={@fit.pixels}
        height={@height}
        role="img"
        aria-label="Map of the reef"
        on.mount={await animate(element)}
        on.pointerdown={inspect(event)}
        on.pointermove={inspect(event)}
      ></canvas>
    </div>
    <ol class="sr-only" aria-label="The map, row by row">
      for row in 0..rows { <li>{describe_row(@shown.reef, row)}</li> }
    </ol>
    children()
  </div>
}

// The side view stays on the last square that was pointed at, so the pointer can go over to it.
fn inspect(event: PointerEvent) {
  scale = picture_width / event.width
  point = Point { x: event.x * scale - margin, y: event.y * scale - margin }
  if place_under(point) is some(place) { side_view.inspect(place) }
}

fn animate(canvas: HTMLCanvasElement) {
  @drawn_depths = none
  var nesting_since = 0.0
  loop {
    now = (await Window.next_frame()) / 1000.0
    if play.outcome != :nesting { nesting_since = now }

    // With reduced motion, the sea stands still and the terns land at once.
    scene = if play.prefers_stillness() {
      scene_at(0.0, 60.0)
    } else {
      scene_at(now, now - nesting_since)
    }

    depths = scene.depths()
    if depths != @drawn_depths {
      seabed_pen = map_pen(document.element("canvas#seabed")) else return
      draw_seabed(seabed_pen, depths)
      draw_grid(seabed_pen)
      @drawn_depths = depths
    }

    pen = map_pen(canvas) else return
    draw_map(pen, scene)
  }
}

fn scene_at(clock: F64, nesting_time: F64) -> Scene {
  colony = Colony { terns: @shown.goal, time: nesting_time }
  var scene = Scene {
    reef: @shown.reef,
    prospect: none,
    colony,
    clock,
    print_size: @fit.print_size,
  }

  if @is_drawing { return scene }

  scene.prospect = play.prospect
  if play.outcome == :nesting { scene.colony.nests = play.island }
  if side_view.inspected is not none { scene.framed_lane = side_view.lane }
  if play.rolling is some(rolling) {
    scene.roll = rolling.roll
    scene.roll_time = F64((Clock.monotonic() - rolling.began).ms()) / 1000.0
  }

  scene
}
