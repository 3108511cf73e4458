// The sea and the land, as bands of color that get paler as the water gets shallower.
import browser
import ../rules/grid { columns, rows, square_count }
import ../words { column_name, square_name }
import ./brush { Pen, add_line, disc, label, stroke }
import ./contour { outlines }
import ./geometry { Point, center_of, margin, picture_height, picture_width, scatter }

pub const deep_water = "#0b3a63"

// A band covers the squares that are no deeper than `depth`. The deeper ones spread further, so
// that a steep slope shows each of them.
pub table Band | depth: Int | level: F64 | color: Literal {
  slope        | 4          | 0.14       | "#10578a"
  terrace      | 3          | 0.28       | "#177fab"
  flat         | 2          | 0.4        | "#2cadc0"
  shoal        | 1          | 0.47       | "#84dccf"
  beach        | 0          | 0.54       | "#f1dcaa"
  dune         | -1         | 0.72       | "#fbefcd"
}

// It's none for the deep water round the reef.
pub fn band_at(depth: Int) -> Band? { Band.all.last_where(band => depth <= band.depth) }

// The depths may be fractions, while rubble is on the move.
pub fn draw_seabed(pen: Pen, depths: [F64]) {
  pen.fill_style = deep_water
  pen.fill_rect(-margin, -margin, picture_width, picture_height)
  for band in Band.all { draw_band(pen, depths, band) }
  draw_grain(pen)
}

fn draw_band(pen: Pen, depths: [F64], band: Band) {
  cover = depths.map(depth => (F64(band.depth) + 1.0 - depth).clamp(0.0, 1.0))
  trace(pen, outlines(cover, band.level), band.depth)
  if band == :beach {
    stroke(pen, 0.17, "rgb(255 255 255 / 0.35)")
    stroke(pen, 0.08, "#fff")
  } else {
    pen.global_alpha = 0.22
    for width in [0.26, 0.16, 0.07] { stroke(pen, width, band.color) }
    pen.global_alpha = 1
  }

  pen.fill_style = band.color
  pen.fill()
}

// Makes the outlines the pen's path, roughened so that they look grown and not ruled.
fn trace(pen: Pen, loops: [List<Point>], seed: Int) {
  pen.begin_path()
  for points in loops {
    rough = points.map(point => roughen(point, F64(seed)))
    start = rough[rough.size - 1].toward(rough[0], 0.5)
    pen.move_to(start.x, start.y)
    for i, point in rough {
      end = point.toward(rough[(i + 1) % rough.size], 0.5)
      pen.quadratic_curve_to(point.x, point.y, end.x, end.y)
    }
  }
}

fn roughen(point: Point, seed: F64) -> Point {
  (x, y) = (point.x, point.y)
  sway = 0.03 + 0.012 * seed
  point.plus(
    sway * (y * 3.1 + x * 1.3 + seed).sin() + 0.018 * (y * 9.7 - x * 4.1 + seed * 2.0).sin(),
    sway * (x * 2.7 - y * 1.1 + seed).sin() + 0.018 * (x * 8.9 + y * 5.3 + seed * 3.0).sin(),
  )
}

fn draw_grain(pen: Pen) {
  for speck in 0..700 {
    at = Point { x: scatter(speck, 1) * F64(columns), y: scatter(speck, 2) * F64(rows) }
    color = if speck % 3 == 0 { "rgb(255 255 255 / 0.07)" } else { "rgb(11 58 99 / 0.09)" }
    disc(pen, at, 0.01 + 0.025 * scatter(speck, 3), color)
  }
}

pub fn draw_grid(pen: Pen) {
  // Each column and each row is named once, at its middle, as the words name its squares.
  claim label.calls.size == columns + rows
  claim every place in 0..square_count {
    any label(_, letter, over, _, _) returned _ {
      over.x == center_of(place).x
        and over.y < 0.0
        and any label(_, number, beside, _, _) returned _ {
          beside.y == center_of(place).y
            and beside.x < 0.0
            and letter + number == square_name(place)
        }
    }
  }

  pen.begin_path()
  for column in 0..=columns {
    add_line(pen, Point { x: F64(column) }, Point { x: F64(column), y: F64(rows) })
  }

  for row in 0..=rows {
    add_line(pen, Point { y: F64(row) }, Point { x: F64(columns), y: F64(row) })
  }

  stroke(pen, 0.012, "rgb(255 255 255 / 0.16)")

  color = "rgb(190 220 240 / 0.75)"
  for column in 0..columns {
    label(pen, column_name(column), Point { x: F64(column) + 0.5, y: -0.17 }, 0.2, color)
  }

  for row in 0..rows {
    label(pen, "{row + 1}", Point { x: -0.17, y: F64(row) + 0.5 }, 0.2, color)
  }
}
