// One lane seen from the side, which shows why the wave breaks where it does.
import browser
import math { pi }
import ../rules/grid { Place, Side }
import ../rules/reef { Breaker, Reef, Square }
import ../rules/swell { Swell }
import ../words { square_name }
import ./brush { Pen, add_line, disc, fit, label, stroke }
import ./geometry { Point, ease }

// The origin is on the waterline, and y points down.
const width = 10.0
const open_sea = 0.8

// From the top of the picture down to the floor of the open sea, and the rock that shows below it.
const above_floor = 3.7
const below_floor = 0.7
const sea_depth = 5.0

// The sky that's kept clear over the highest heap, for an arrow to pass through.
const headroom = 0.95

const rock = "#274b63"
const water = "#3aa5c6"

pub data Section { reef: Reef, swell: Swell, lane: Int }

// How tall a meter is drawn. It shrinks when the lane has a heap that wouldn't fit.
fn Section.meter(self) -> F64 {
  var highest = 0
  for step in 0..@swell.side.lane_length {
    highest = max(highest, -@reef.squares[@swell.side.place(@lane, step)].depth())
  }

  min(0.44, (above_floor - headroom) / (sea_depth + F64(highest)))
}

pub fn draw_section(pen: Pen, section: Section, clock: F64) {
  // It draws every square of the lane and no other, each with what that square holds.
  claim every step in 0..section.swell.side.lane_length {
    draw_column(_, _, section.swell.side.place(section.lane, step)) called
  }

  claim before draw_column(_, side, place, square, _) {
    side == section.swell.side
      and side.lane_of(place) == section.lane
      and square == section.reef.squares[place]
  }

  Section { reef, swell, lane } = section
  breaker = reef.breaker(swell, lane)
  meter = section.meter()
  sea_floor = sea_depth * meter
  sky = above_floor - sea_floor
  fit(pen, width, Point { y: sky })
  fill_box(pen, 0.0, -sky, width, sky, "#c9e7f2")
  fill_box(pen, 0.0, 0.0, width, sea_floor + below_floor, water)
  fill_box(pen, 0.0, sea_floor, width, below_floor, rock)
  draw_hump(pen, swell, breaker, clock)
  for step in 0..swell.side.lane_length {
    place = swell.side.place(lane, step)
    draw_column(pen, swell.side, place, reef.squares[place], meter)
  }

  draw_trip_line(pen, swell, breaker, meter)
  if breaker is some(found) and found.units > 0 { draw_throw(pen, section, found) }
}

fn fill_box(pen: Pen, left: F64, top: F64, across: F64, down: F64, color: Str) {
  pen.fill_style = color
  pen.fill_rect(left, top, across, down)
}

fn column_width(side: Side) -> F64 { (width - 2.0 * open_sea) / F64(side.lane_length) }

// West or north is always on the left, as on the map, so some swells come in from the right.
fn x_at(side: Side, along: F64) -> F64 {
  x = open_sea + along * column_width(side)
  if side is :west | :north { x } else { width - x }
}

fn middle_of(side: Side, place: Place) -> F64 { x_at(side, F64(side.step_of(place)) + 0.5) }

// How far along the lane the wave gets.
fn run_of(side: Side, breaker: Breaker?) -> F64 {
  F64(breaker.map(found => side.step_of(found.place)) else side.lane_length)
}

fn draw_column(pen: Pen, side: Side, place: Place, square: Square, meter: F64) {
  // It prints one name, which is its own square's, under its middle.
  claim label.calls.size == 1
  claim before label(_, printed, at, _, _) {
    printed == square_name(place) and identical(at.x, middle_of(side, place))
  }

  x = middle_of(side, place)
  half = column_width(side) / 2.0
  floor = F64(square.floor) * meter
  bottom = sea_depth * meter + below_floor
  fill_box(pen, x - half - 0.01, floor, 2.0 * half + 0.02, bottom, rock)
  gap = meter / 7.0
  for unit in 1..=square.rubble {
    pen.begin_path()
    pen.rect(x - half + 0.1, floor - F64(unit) * meter + gap / 2.0, 2.0 * half - 0.2, meter - gap)
    pen.fill_style = "#fdf5e1"
    pen.fill()
    stroke(pen, gap, "#b69c74")
  }

  if square.has_coral {
    root = Point { x, y: floor }
    pen.begin_path()
    for branch in -2..=2 {
      add_line(pen, root, root.moved(-pi / 2.0 + 0.55 * F64(branch), 0.36))
    }

    stroke(pen, 0.1, if square.has_buried_coral() { "#77787c" } else { "#ff6fa3" })
  }

  label(pen, square_name(place), Point { x, y: bottom - 0.32 }, 0.34, "#cfe3ee")
}

// The wave trips on the first thing that rises above this line.
fn draw_trip_line(pen: Pen, swell: Swell, breaker: Breaker?, meter: F64) {
  y = F64(swell.size.height) * meter
  end = Point { x: x_at(swell.side, run_of(swell.side, breaker)), y }
  pen.begin_path()
  add_line(pen, Point { x: x_at(swell.side, -1.0), y }, end)
  pen.set_line_dash([0.12, 0.18])
  stroke(pen, 0.06, "#fff")
  pen.set_line_dash(List<F64>())
  if breaker is not none { disc(pen, end, 0.12, "#fff") }
}

// The wave runs up to its break again and again, and falls to foam there.
fn draw_hump(pen: Pen, swell: Swell, breaker: Breaker?, clock: F64) {
  run = run_of(swell.side, breaker) + if breaker is none { 2.0 } else { 0.2 }
  travel = (clock * 2.2 + run).floor_mod(run + 3.5) - 1.0
  collapse = ease((travel - run) / 1.6)
  along = min(travel, run)
  height = 0.24 * F64(swell.size.height) * (1.0 - collapse)
  pen.save()
  pen.translate(x_at(swell.side, along), 0)
  pen.scale(x_at(swell.side, 1.0) - x_at(swell.side, 0.0), 1)
  pen.begin_path()
  pen.move_to(-2.0, 0.02)
  pen.bezier_curve_to(-0.9, 0, -0.7, -height * 1.15, 0.15, -height)
  pen.bezier_curve_to(-0.15, -height * 0.7, 0, 0, 0.7, 0.02)
  pen.fill_style = water
  pen.fill()
  for bubble in 0..4 {
    at = Point { x: 0.2 - 0.16 * F64(bubble) + 0.5 * collapse, y: -height + 0.02 * F64(bubble) }
    disc(pen, at, (0.1 + 0.5 * collapse) * (1.0 - collapse), "#fff")
  }

  pen.restore()
}

fn draw_throw(pen: Pen, section: Section, breaker: Breaker) {
  side = section.swell.side
  from = top_of(section, breaker.place)
  to = breaker.landing.map(place => top_of(section, place))
    else Point { x: x_at(side, F64(side.lane_length) + 0.4), y: 0.2 }
  peak = Point { x: (from.x + to.x) / 2.0, y: min(min(from.y, to.y), 0.0) - 1.3 }
  is_harmful = breaker.landing is some(place) and section.reef.squares[place].has_coral
  pen.begin_path()
  pen.move_to(from.x, from.y)
  pen.quadratic_curve_to(peak.x, peak.y, to.x, to.y)
  heading = (to.y - peak.y).atan2(to.x - peak.x)
  for wing in [-0.55, 0.55] { add_line(pen, to.moved(heading + wing, -0.26), to) }
  stroke(pen, 0.16, "#12344a")
  stroke(pen, 0.09, if is_harmful { "#ff3d5e" } else { "#ffc94d" })
}

fn top_of(section: Section, place: Place) -> Point {
  Point {
    x: middle_of(section.swell.side, place),
    y: F64(section.reef.squares[place].depth()) * section.meter() - 0.12,
  }
}
