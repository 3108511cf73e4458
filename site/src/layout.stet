// The page's layouts in numbers, for sizing the map's canvas. site/layouts.css describes them, and
// is what lays the page out. All sizes are in the page's pixels.

const rem = 16

type Layout = wide | small_window | tablet | phone

fn layout_of(across: Int, down: Int) -> Layout {
  if across > down and down < 600 { return :small_window }
  if across > 896 { return :wide }
  if across < 600 { return :phone }
  if across * 8 >= down * 7 { :small_window } else { :tablet }
}

// In the wide layout, style.css takes the masthead and the page's margin, 5.25rem in all, from the
// window's height. It never aims for a map that's less than 28rem high.
const wide_margins = 84
const least_wide_height = 28 * rem

// In a small window, it leaves this much beside the map for the rest.
const side_panel_width = 17 * rem

// On a tablet, the briefing, the forecast and the tools take about this much above and below.
const tablet_panel_height = 400

// The width that the canvas's pixels and the size of the print are chosen for. It's only a guess at
// the map's real width, and often too much: at 897 by 700 it's 745, for a map that's 489 wide,
// since it leaves out the wide layout's panel. A better guess would change the print that people
// see.
pub fn nominal_map_width(across: Int, down: Int) -> Int {
  as_if_wide = min(across, width_for(max(down - wide_margins, least_wide_height)))
  match layout_of(across, down) {
    :wide => as_if_wide

    // That sum suits a phone too. Upright, it gives the window's width, which the map fills. On its
    // side, it gives at most 542, which is little enough for large print.
    :phone => as_if_wide
    :small_window if across < 600 or down <= 480 => as_if_wide
    :small_window => min(across - side_panel_width, width_for(down))
    :tablet => min(across, width_for(down - tablet_panel_height))
  }
}

// The picture is 11.5 squares by 9.5.
fn width_for(height: Int) -> Int { height * 115 / 95 }

pub fn height_for(width: Int) -> Int { width * 95 / 115 }
