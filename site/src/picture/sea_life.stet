// Small things that keep the water looking alive.
import browser
import math { pi, tau }
import ../rules/grid { Place }
import ./brush { Pen, placed, stroke }
import ./geometry { center_of, scatter }

// Sunlight comes and goes on a shallow square.
pub fn draw_glints(pen: Pen, place: Place, clock: F64) {
  for glint in 0..2 {
    cycle = clock * 0.3 + scatter(place, glint + 20)
    seed = place + 63 * (2 * cycle.to_int_clamped(0, 1_000_000) + glint)
    at = center_of(place).moved(tau * scatter(seed, 1), 0.33 * scatter(seed, 2).sqrt())
    pen.begin_path()
    pen.move_to(at.x - 0.12, at.y)
    pen.bezier_curve_to(at.x - 0.03, at.y - 0.08, at.x + 0.03, at.y + 0.08, at.x + 0.12, at.y)
    stroke(pen, 0.022, "rgb(255 255 255 / {0.35 * (cycle * pi).sin().powi(2)})")
  }
}

// A pair of fish circle each head of living coral.
pub fn draw_fish(pen: Pen, place: Place, clock: F64) {
  for fish in 0..2 {
    angle = clock * (0.45 + 0.3 * scatter(place, 30)) + F64(place) + 0.8 * F64(fish)
    at = center_of(place).moved(angle, 0.44 + 0.05 * (angle * 3.0 + F64(fish)).sin())
    placed(pen, at, angle + pi / 2.0, 1.0, () => {
      flick = 0.015 * (clock * 9.0 + F64(fish)).sin()
      pen.begin_path()
      pen.move_to(0.07, 0)
      pen.quadratic_curve_to(0.02, 0.06, -0.09, flick - 0.03)
      pen.line_to(-0.09, flick + 0.03)
      pen.quadratic_curve_to(0.02, -0.06, 0.07, 0)
      pen.fill_style = "#ffe27a"
      pen.fill()
    })
  }
}
