// What lies over the map while it's drawn: the tools in the sea round it, and a button on each
// square.
import icons { Icon }
import ./double_press { Zone }
import ./drafting
import ./picture/geometry { Point, center_of, places_between }
import ./picture/seabed { band_at, deep_water }
import ./rules/design { Tool, deepest_floor }
import ./rules/grid { Place, Side, column_of, columns, place_at, row_of, rows, square_count }
import ./strokes
import ./words { describe_ground, square_name, tool_title }

// The square that Enter edits. It's the only one that Tab stops at.
pub var cursor: Place = place_at(columns / 2, rows / 2)

fn id_of(place: Place) -> HtmlName { "square-{place}" }

pub fn move_cursor(toward: Side) {
  @cursor = place_at(
    (column_of(@cursor) - toward.across).clamp(0, columns - 1),
    (row_of(@cursor) - toward.down).clamp(0, rows - 1),
  )
  Window.focus(id_of(@cursor))
}

// The focus goes to the map, so that Enter uses the tool.
pub fn pick_and_focus(tool: Tool) {
  strokes.pick(tool)
  Window.focus(id_of(@cursor))
}

// The pointer that's being dragged, and where it last was.
data Drag { pointer: Int, at: Point }

pub view Easel() {
  var drag: Drag? = none

  fn begin_drag(place: Place, event: PointerEvent) {
    if event.button != 0 or double_press.is_blind(event) { return }
    @drag = Drag { pointer: event.id, at: center_of(place) }
    @cursor = place
    strokes.begin(place)
  }

  // A quick drag is reported only here and there, so the squares between are filled in.
  fn follow_drag(event: PointerEvent) {
    last = @drag else return
    if last.pointer != event.id { return }
    at = Point { x: event.x / event.width * F64(columns), y: event.y / event.height * F64(rows) }
    for place in places_between(last.at, at) { strokes.extend(place) }
    @drag = Drag { ..last, at }
  }

  fn end_drag(event: PointerEvent) {
    if @drag?.pointer == event.id { @drag = none }
  }

  <div class="rack floors" role="group" aria-label="Floors">
    for floor in 1..=deepest_floor {
      <ToolButton tool={:floor(floor)}>
        <i style.background-color={band_at(floor)?.color else deep_water}></i>"Floor {floor}"
      </ToolButton>
    }
  </div>
  <div class="rack pieces" role="group" aria-label="Rubble and coral">
    <ToolButton tool={:add_rubble}><Icon name={icons.plus}/>"Rubble"</ToolButton>
    <ToolButton tool={:remove_rubble}><Icon name={icons.minus}/>"Rubble"</ToolButton>
    <ToolButton tool={:add_coral}><Icon name={icons.plus}/>"Coral"</ToolButton>
    <ToolButton tool={:remove_coral}><Icon name={icons.minus}/>"Coral"</ToolButton>
  </div>
  <div
    class="squares"
    role="group"
    aria-label="Squares"
    data-zone={Zone.editing.name}
    on.pointermove={follow_drag(event)}
    on.pointerup={end_drag(event)}
    on.pointercancel={end_drag(event)}
  >
    for place in 0..square_count {
      <SquareButton place={place} on.grab={begin_drag(place, value)}/>
    }
  </div>
}

view ToolButton(tool: Tool, children: view()) {
  <button
    class="plain"
    class.chosen={strokes.tool == tool}
    aria-label={tool_title(tool)}
    aria-pressed={strokes.tool == tool}
    on.click={strokes.pick(tool)}
  >
    children()
  </button>
}

view SquareButton(place: Place, on.grab: PointerEvent) {
  <button
    id={id_of(place)}
    class="plain"
    aria-label={square_name(place)}
    aria-description={describe_ground(place, drafting.draft.design.squares[place])}
    tabindex={if place == @cursor { 0 } else { -1 }}
    autofocus={place == @cursor}
    on.focus={@cursor = place}
    on.pointerdown={on.grab(event)}
    // With this, it follows a drag even off the map.
    on.pointermove={}
    // Enter and Space have no count of clicks.
    on.click={if event.click_count == 0 { strokes.begin(place) }}
  ></button>
}
