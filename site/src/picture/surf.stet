// A swell on its way across the map: the wave, its foam, and the rubble in the air.
import browser
import math { pi, tau }
import ../roll { Roll, crest_at, foam_time }
import ../rules/reef { Breaker }
import ./brush { Pen, disc, stroke }
import ./geometry { Point, center_of, ease, heading_of, scatter }
import ./pieces { draw_rubble, spot_in_heap }
import ./waves { Wave, draw_wave }

pub fn draw_surf(pen: Pen, roll: Roll, time: F64) {
  breadth = 0.4 * F64(roll.swell.size.height)
  opacity = 0.95 * ease((roll.length() - time) / 0.2)
  draw_wave(
    pen,
    Wave { side: roll.swell.side, along: crest_at(time), breadth, opacity },
    roll.breakers,
    time,
  )
  for found in roll.breakers {
    breaker = found else continue
    draw_foam(pen, roll, breaker, (time - roll.break_time(breaker)) / foam_time)
    if breaker.units > 0 { draw_throw(pen, roll, breaker, time) }
  }
}

// In these functions, `age` runs from 0 to 1 over the life of the thing that's drawn.
fn draw_foam(pen: Pen, roll: Roll, breaker: Breaker, age: F64) {
  if not (0.0 <= age < 1.0) { return }
  heading = heading_of(roll.swell.side)
  power = F64(roll.swell.size.lift)
  spread = 1.0 - (1.0 - age).powi(3)
  for bubble in 0..44 {
    seed = breaker.place * 50 + bubble
    is_spray = bubble % 2 == 0
    throw = scatter(seed, 1) * if is_spray { 0.8 + 0.3 * power } else { 0.75 }
    at = center_of(breaker.place)
      .moved(heading, throw * spread - 0.35)
      .moved(heading + pi / 2.0, (scatter(seed, 2) - 0.5) * (0.85 + 0.2 * spread))
    size = (if is_spray { 0.035 } else { 0.12 + 0.025 * power }) * (0.5 + scatter(seed, 3))
    disc(pen, at, size * (1.0 - age * age), "rgb(255 255 255 / {0.85 * (1.0 - age * age)})")
  }
}

fn draw_throw(pen: Pen, roll: Roll, breaker: Breaker, time: F64) {
  swell = roll.swell
  to_sea = F64(swell.side.lane_length - swell.side.step_of(breaker.place)) + 0.1
  distance = if breaker.landing is none { to_sea } else { F64(swell.size.reach) }
  start = center_of(breaker.place)
  end = start.moved(heading_of(swell.side), distance)
  (thrown, landed) = (roll.break_time(breaker), roll.landing_time(breaker))
  draw_splash(pen, end, (time - landed) / foam_time)

  age = (time - thrown) / (landed - thrown)
  if not (0.0 <= age < 1.0) { return }
  height = (age * pi).sin() * (0.3 + 0.1 * distance)
  for index in 0..breaker.units {
    ground = spot_in_heap(breaker.place, index, breaker.units)
      .plus((end.x - start.x) * age, (end.y - start.y) * age)
    disc(pen, ground.plus(0.3 * height, 0.1), 0.14, "rgb(8 40 66 / 0.25)")
    draw_rubble(pen, ground.plus(0.0, -0.6 * height), age * 5.0 + F64(index), 1.0 + height)
  }
}

fn draw_splash(pen: Pen, center: Point, age: F64) {
  if not (0.0 <= age < 1.0) { return }
  color = "rgb(255 255 255 / {0.9 * (1.0 - age).powi(2)})"
  radius = 0.2 + 0.5 * age.sqrt()
  pen.begin_path()
  pen.arc(center.x, center.y, radius, 0, tau)
  stroke(pen, 0.09 * (1.0 - age), color)
  for drop in 0..10 {
    disc(
      pen,
      center.moved(tau * scatter(drop, 4), radius * (0.6 + 0.8 * scatter(drop, 5))),
      0.035,
      color,
    )
  }
}
