// What lies over the map while it's drawn: the tools in the sea round it, and a button on each square.
import icons { Icon }
import ./drafting
import ./picture/seabed { band_at, deep_water }
import ./rules/design { Tool, deepest_floor }
import ./rules/grid { Place, Side, column_of, columns, place_at, row_of, rows, square_count }
import ./words { describe_ground, square_name, tool_title }

// The square that Enter edits. It's the only one that Tab stops at.
pub var cursor: Place = place_at(columns / 2, rows / 2)

fn id_of(place: Place) -> HtmlName { "square-{place}" }

pub fn move_cursor(toward: Side) {
  @cursor = place_at(
    (column_of(@cursor) - toward.across).clamp(0, columns - 1),
    (row_of(@cursor) - toward.down).clamp(0, rows - 1),
  )
  Window.focus(id_of(@cursor))
}

// The focus goes to the map, so that Enter uses the tool.
pub fn pick_and_focus(tool: Tool) {
  drafting.pick(tool)
  Window.focus(id_of(@cursor))
}

pub view Easel() {
  <div class="rack floors" role="group" aria-label="Floors">
    for floor in 1..=deepest_floor {
      <ToolButton tool={:floor(floor)}>
        <i style.background-color={band_at(floor)?.color else deep_water}></i>"Floor {floor}"
      </ToolButton>
    }
  </div>
  <div class="rack pieces" role="group" aria-label="Rubble and coral">
    <ToolButton tool={:add_rubble}><Icon name={icons.plus}/>"Rubble"</ToolButton>
    <ToolButton tool={:remove_rubble}><Icon name={icons.minus}/>"Rubble"</ToolButton>
    <ToolButton tool={:add_coral}><Icon name={icons.plus}/>"Coral"</ToolButton>
    <ToolButton tool={:remove_coral}><Icon name={icons.minus}/>"Coral"</ToolButton>
  </div>
  <div class="squares" role="group" aria-label="Squares">
    for place in 0..square_count { <SquareButton place={place}/> }
  </div>
}

view ToolButton(tool: Tool, children: view()) {
  <button
    class="plain"
    aria-label={tool_title(tool)}
    aria-pressed={drafting.tool == tool}
    on.click={drafting.pick(tool)}
  >
    children()
  </button>
}

view SquareButton(place: Place) {
  <button
    id={id_of(place)}
    class="plain"
    aria-label={square_name(place)}
    aria-description={describe_ground(place, drafting.draft.design.squares[place])}
    tabindex={if place == @cursor { 0 } else { -1 }}
    autofocus={place == @cursor}
    on.focus={@cursor = place}
    on.click={drafting.edit_square(place)}
  ></button>
}
