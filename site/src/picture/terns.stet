// The terns, one for each square that the island needs. They circle until there's room to nest.
import browser
import math { pi, tau }
import ../rules/grid { Place }
import ./brush { Pen, add_line, disc, placed, stroke }
import ./geometry { Point, center_of, ease, scatter }

// `nests` is empty until the island is finished, and `time` is the seconds since then.
pub data Colony { terns: Int, nests: List<Place> = [], time: F64 = 0.0 }

// Grass and nests come up on a finished island.
pub fn draw_nests(pen: Pen, colony: Colony) {
  for turn, place in colony.nests {
    growth = ease((colony.time - 0.12 * F64(turn)) / 0.7)
    if growth == 0.0 { continue }
    placed(pen, center_of(place), 0.0, growth, () => {
      for tuft in 0..9 {
        draw_tuft(
          pen,
          Point {}.moved(tau * F64(tuft) / 9.0, 0.24 + 0.1 * scatter(place, tuft)),
          tuft,
        )
      }

      disc(pen, Point {}, 0.23, "#a9814b")
      disc(pen, Point {}, 0.17, "#d9bc84")
      for egg in [Point { x: -0.05, y: 0.03 }, Point { x: 0.055, y: -0.02 }] {
        disc(pen, egg, 0.052, "#e6f3ee")
      }
    })
  }
}

fn draw_tuft(pen: Pen, root: Point, seed: Int) {
  pen.begin_path()
  for blade in 0..6 {
    add_line(pen, root, root.moved(F64(blade + seed), 0.07 + 0.05 * scatter(seed, blade)))
  }

  stroke(pen, 0.035, if seed % 2 == 0 { "#5c9e4b" } else { "#85bd58" })
}

pub fn draw_terns(pen: Pen, colony: Colony, clock: F64) {
  for tern in 0..max(colony.terns, colony.nests.size) {
    landed = landing(colony, tern, 0.0)
    at = position(colony, tern, clock, 0.0)
    flap = 0.82 + 0.18 * (clock * 7.0 + F64(tern) * 2.0).sin()
    span = flap * (1.0 - ease((landed - 0.9) * 10.0))
    heading = if landed == 1.0 {
      tau * scatter(tern, 7) + 0.25 * (clock * 0.8 + F64(tern)).sin()
    } else {
      earlier = position(colony, tern, clock, 0.05)
      (at.y - earlier.y).atan2(at.x - earlier.x)
    }

    size = 0.7 + 0.3 * landed
    height = 0.04 + 0.35 * (1.0 - landed)
    placed(
      pen,
      at.plus(0.5 * height, height),
      heading,
      size,
      () => draw_outline(pen, span, "rgb(5 30 55 / 0.2)"),
    )
    placed(pen, at, heading, size, () => draw_tern(pen, span))
  }
}

// How far a tern had got with its landing, from 0 to 1, this many seconds ago.
fn landing(colony: Colony, tern: Int, ago: F64) -> F64 {
  if tern < colony.nests.size { ease((colony.time - ago - 0.2 * F64(tern)) / 1.8) } else { 0.0 }
}

// A flying tern keeps to the edge of the map, where it hides little.
fn position(colony: Colony, tern: Int, clock: F64, ago: F64) -> Point {
  angle = (clock - ago) * (0.13 + 0.06 * scatter(tern, 1)) + F64(tern) * 2.4 + pi / 4.0
  wander = 0.35 * (angle * 3.0 + F64(tern)).sin()
  aloft = Point { x: 4.5 + (4.9 + wander) * angle.cos(), y: 3.5 + (3.9 + wander) * angle.sin() }
  nest = colony.nests.get(tern) else return aloft
  aloft.toward(center_of(nest), landing(colony, tern, ago))
}

// A tern is drawn facing east. `span` is 1 when its wings are spread, and 0 when they're folded.
fn draw_tern(pen: Pen, span: F64) {
  draw_outline(pen, span, "#fff")
  stroke(pen, 0.012, "rgb(60 85 105 / 0.55)")
  pen.begin_path()
  for side in [-1.0, 1.0] { add_wing(pen, side, span) }
  pen.fill_style = "#d5dfe8"
  pen.fill()
  pen.begin_path()
  add_line(pen, Point { x: 0.2 }, Point { x: 0.29 })
  stroke(pen, 0.028, "#f2542d")
  disc(pen, Point { x: 0.16 }, 0.052, "#1b2430")
}

fn draw_outline(pen: Pen, span: F64, color: Str) {
  pen.fill_style = color
  pen.begin_path()
  for side in [-1.0, 1.0] { add_wing(pen, side, span) }
  pen.fill()

  // The body ends in a tern's forked tail.
  pen.begin_path()
  pen.move_to(0.22, 0)
  pen.bezier_curve_to(0.16, 0.13, -0.05, 0.08, -0.13, 0.04)
  for (x, y) in [(-0.36, 0.08), (-0.21, 0.0), (-0.36, -0.08), (-0.13, -0.04)] { pen.line_to(x, y) }
  pen.bezier_curve_to(-0.05, -0.08, 0.16, -0.13, 0.22, 0)
  pen.fill()
}

fn add_wing(pen: Pen, side: F64, span: F64) {
  pen.move_to(0.1, side * 0.03)
  pen.quadratic_curve_to(
    0.08 + 0.16 * span,
    side * (0.14 + 0.12 * span),
    -0.25 + 0.11 * span,
    side * (0.03 + 0.5 * span),
  )
  pen.quadratic_curve_to(0.05 * span, side * (0.01 + 0.2 * span), -0.06, side * 0.02)
  pen.close_path()
}
