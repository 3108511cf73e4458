// Shows on the map what the aimed swell would do.
import browser
import math { tau }
import ../rules/grid { Place, Side }
import ../rules/prospect { Prospect }
import ../rules/reef { Breaker }
import ../rules/swell { Swell }
import ./brush { Pen, add_line, disc, label, placed, stroke }
import ./geometry { Point, center_of, heading_of, lane_point, margin }
import ./waves { Wave, draw_wave }

const gold = "#ffc94d"
const red = "#ff3d5e"
const outline = "rgb(8 40 66 / 0.75)"

// Faint waves run up each lane as far as its break, so the sheltered water behind looks calm.
pub fn draw_lanes(pen: Pen, prospect: Prospect, clock: F64) {
  Swell { side, size } = prospect.swell
  spacing = 0.5 + 0.5 * F64(size.height)
  var along = (clock * 0.55).floor_mod(spacing) - margin
  while along < F64(side.lane_length) + margin + 1.0 {
    wave = Wave { side, along, breadth: 0.15 * F64(size.height), opacity: 0.17 }
    draw_wave(pen, wave, prospect.breakers, clock)
    along += spacing
  }

  for lane, found in prospect.breakers {
    breaker = found else continue
    at = lane_point(side, F64(lane) + 0.5, F64(side.step_of(breaker.place)))
    draw_crest(pen, at, side, breaker.units > 0)
  }
}

// A scalloped white line marks where a lane breaks.
fn draw_crest(pen: Pen, at: Point, side: Side, has_rubble: Bool) {
  placed(pen, at, heading_of(side), 1.0, () => {
    pen.begin_path()
    for offset in [-0.27, 0.0, 0.27] { pen.arc(-0.06, offset, 0.15, -1.1, 1.1) }
    if has_rubble { stroke(pen, 0.12, "rgb(8 40 66 / 0.3)") }
    stroke(pen, if has_rubble { 0.07 } else { 0.05 }, "#fff")
  })
}

// An arrow goes from each heap that would move to where it would land.
pub fn draw_throws(pen: Pen, prospect: Prospect, print_size: F64) {
  for found in prospect.breakers {
    breaker = found else continue
    if breaker.units == 0 { continue }
    var color = gold
    if breaker.landing is some(place) {
      if prospect.buried.has(place) { color = red }
      draw_target(pen, place, color, prospect.dried.has(place))
    }

    draw_arrow(pen, prospect.swell, breaker, color)
    badge = center_of(breaker.place).moved(heading_of(prospect.swell.side), 0.44)
    disc(pen, badge, 0.13 * print_size + 0.02, outline)
    disc(pen, badge, 0.13 * print_size, color)
    label(pen, "{breaker.units}", badge, 0.19 * print_size, "#12344a")
  }
}

// A square that would come out of the water is tinted like sand.
fn draw_target(pen: Pen, place: Place, color: Str, would_dry: Bool) {
  center = center_of(place)
  if would_dry { disc(pen, center, 0.42, "rgb(255 232 170 / 0.6)") }
  pen.begin_path()
  pen.arc(center.x, center.y, 0.42, 0, tau)
  stroke(pen, 0.075, "rgb(8 40 66 / 0.35)")
  stroke(pen, 0.045, color)
}

fn draw_arrow(pen: Pen, swell: Swell, breaker: Breaker, color: Str) {
  // An arrow that leaves the map stops just past its edge.
  to_edge = F64(swell.side.lane_length - swell.side.step_of(breaker.place)) - 0.2
  length = if breaker.landing is none { to_edge } else { F64(swell.size.reach) - 0.08 }
  placed(pen, center_of(breaker.place), heading_of(swell.side), 1.0, () => {
    tip = Point { x: length }
    pen.begin_path()
    add_line(pen, Point { x: 0.42 }, tip)
    for wing in [-0.11, 0.11] { add_line(pen, tip.plus(-0.13, wing), tip) }
    stroke(pen, 0.1, outline)
    stroke(pen, 0.055, color)
  })
}

// Frames the lane that the side view is showing.
pub fn draw_lane_frame(pen: Pen, side: Side, lane: Int) {
  (near, far) =
    (lane_point(side, F64(lane), 0.0), lane_point(side, F64(lane + 1), F64(side.lane_length)))
  pen.begin_path()
  pen.rect(near.x, near.y, far.x - near.x, far.y - near.y)
  stroke(pen, 0.03, "rgb(255 255 255 / 0.7)")
}
