// The crests of a swell, whether it's only aimed or is rolling in.
import browser
import ../rules/grid { Side }
import ../rules/reef { Breaker }
import ./brush { Pen, stroke }
import ./geometry { lane_point, margin }

// `breadth` is how far the wave's back trails behind its crest.
pub data Wave { side: Side, along: F64, breadth: F64, opacity: F64 }

// Draws the wave in every lane where it hasn't yet broken, and in the open sea on either side.
pub fn draw_wave(pen: Pen, wave: Wave, breakers: [Breaker?], clock: F64) {
  var from = -margin
  for lane, found in breakers {
    breaker = found else continue
    strength = (F64(wave.side.step_of(breaker.place)) + 0.35 - wave.along) / 0.35
    if strength >= 1.0 { continue }
    draw_stretch(pen, wave, from, F64(lane), clock)
    if strength > 0.0 {
      draw_stretch(
        pen,
        Wave { ..wave, opacity: wave.opacity * strength },
        F64(lane),
        F64(lane + 1),
        clock,
      )
    }

    from = F64(lane + 1)
  }

  draw_stretch(pen, wave, from, F64(breakers.size) + margin, clock)
}

// The wave's back is a few sheets of pale water, which lie thickest just behind the crest.
fn draw_stretch(pen: Pen, wave: Wave, from: F64, to: F64, clock: F64) {
  if to <= from { return }
  sheets: List<F64> = if wave.breadth > 0.7 { [1.0, 0.75, 0.52, 0.32, 0.15] } else { [1.0, 0.4] }
  pen.fill_style = "rgb(95 215 255 / {0.24 * wave.opacity})"
  for share in sheets {
    pen.begin_path()
    add_edge(pen, wave.side, wave.along, from, to, clock)
    add_edge(pen, wave.side, wave.along - wave.breadth * share, to, from, clock)
    pen.fill()
  }

  pen.begin_path()
  add_edge(pen, wave.side, wave.along, from, to, clock)
  stroke(pen, 0.015 + 0.055 * wave.breadth, "rgb(228 250 255 / {wave.opacity})")
}

fn add_edge(pen: Pen, side: Side, along: F64, from: F64, to: F64, clock: F64) {
  pieces = ((to - from).abs() * 6.0).to_int_clamped(1, 100)
  for piece in 0..=pieces {
    across = from + (to - from) * F64(piece) / F64(pieces)
    sway = 0.07 * (across * 1.7 + along * 0.8).sin()
      + 0.025 * (across * 5.3 + along * 3.0 - clock * 1.5).sin()
    point = lane_point(side, across, along + sway)
    pen.line_to(point.x, point.y)
  }
}
