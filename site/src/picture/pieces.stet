// What lies on the squares: rubble, coral, and the numbers that give the depths.
import browser
import math { tau }
import ../rules/grid { Place }
import ./brush { Pen, add_line, disc, label, placed, stroke }
import ./geometry { Point, center_of, scatter }
import ./seabed { band_at }

// Where one unit lies in a heap. They're kept apart, so that they can be counted.
pub fn spot_in_heap(place: Place, index: Int, units: Int) -> Point {
  middle = center_of(place).plus(0.03, 0.05)
  if units == 1 { return middle }
  radius = min(0.11 + 0.027 * F64(units), 0.32)
  middle.moved(tau * (F64(index) / F64(units) + scatter(place, 0)), radius)
}

pub fn draw_heap(pen: Pen, place: Place, units: Int) {
  for index in 0..units {
    at = spot_in_heap(place, index, units)
    disc(pen, at.plus(0.02, 0.035), 0.145, "rgb(8 40 66 / 0.22)")
    draw_rubble(pen, at, tau * scatter(place, index + 1), 1.0)
  }
}

const chunk_corners = [
  (0.15, 0.0), (0.08, 0.1), (-0.05, 0.115), (-0.145, 0.03), (-0.1, -0.09), (0.05, -0.11),
]

// One unit of rubble is a chunk of dead, bleached coral.
pub fn draw_rubble(pen: Pen, at: Point, angle: F64, scale: F64) {
  for (rise, shrink, color) in [(0.0, 1.0, "#b69c74"), (0.03, 0.8, "#fdf5e1")] {
    placed(pen, at.plus(-0.4 * rise, -rise), angle, scale * shrink, () => {
      pen.begin_path()
      for (x, y) in chunk_corners { pen.line_to(x, y) }
      pen.close_path()
      stroke(pen, 0.035, color)
      pen.fill_style = color
      pen.fill()
    })
  }

  for pore in 0..3 {
    disc(
      pen,
      at.plus(-0.01, -0.03).moved(angle + F64(pore) * 2.3, 0.045 * scale),
      0.013 * scale,
      "#d3bf9b",
    )
  }
}

const living_colors = [("#f0508c", "#ffb3cf"), ("#ff7050", "#ffcba8"), ("#d55ae0", "#f5c0ff")]

// A head of coral sways while it lives, and turns gray once it's buried.
pub fn draw_coral(pen: Pen, place: Place, is_buried: Bool, clock: F64) {
  (body, tips) = if is_buried { ("#77787c", "#a9aaad") } else { living_colors[place % 3] }
  middle = center_of(place).plus(0.03, 0.04)
  disc(pen, middle.plus(0.02, 0.03), 0.33, "rgb(30 20 70 / 0.22)")
  var ends = List<Point>()
  pen.begin_path()
  for branch in 0..8 {
    sway = if is_buried { 0.0 } else { 0.07 * (clock * 1.4 + F64(branch + place)).sin() }
    angle = tau * (F64(branch) + 0.4 * scatter(place, branch)) / 8.0 + sway
    fork = middle.moved(angle, 0.15 + 0.06 * scatter(place, branch + 8))
    add_line(pen, middle, fork)
    for turn in [-0.5, 0.45] {
      end = fork.moved(angle + turn + sway * 2.0, 0.115)
      add_line(pen, fork, end)
      ends.push(end)
    }
  }

  stroke(pen, 0.06, body)
  for end in ends { disc(pen, end, 0.03, tips) }
  disc(pen, middle, 0.045, tips)
}

// A square's depth, in its corner. A heap that stands above the water shows its height, as in +1.
pub fn draw_sounding(pen: Pen, place: Place, depth: Int, print_size: F64) {
  // It prints one number, which reads as the depth.
  claim label.calls.size == 1
  claim before label(_, printed, _, _, _) {
    printed.to_int() == depth.abs() and printed.starts_with("+") == (depth < 0)
  }

  text = if depth < 0 { "+{-depth}" } else { "{depth}" }
  color = match depth {
    5.. => "rgb(190 220 240 / 0.4)"
    3 | 4 => "#eaf6ff"
    else => "#083a52"
  }

  // The bands spill over the squares' corners, so each number gets a patch of its own band's color.
  at = center_of(place).plus(-0.29, -0.29)
  if band_at(depth) is some(band) { disc(pen, at, 0.135 * print_size, band.color) }
  label(pen, text, at, 0.22 * print_size, color)
}
