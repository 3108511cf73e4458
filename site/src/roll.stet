// The timing of a swell as it's shown crossing the map. The rules have already settled its result.
import ./picture/geometry { ease, margin }
import ./rules/reef { Breaker, Reef }
import ./rules/swell { Swell }

const squares_per_second = 6.5

// How long foam lasts, and how long the seabed takes to rise or fall. All times are in seconds.
pub const foam_time = 0.8
const settling_time = 0.25

pub data Roll { before: Reef, swell: Swell, breakers: List<Breaker?> }

pub fn Roll.new(take before: Reef, swell: Swell) -> Roll {
  Roll { breakers: before.forecast(swell), before, swell }
}

// How far along the lanes the crest has come. It starts at the edge of the picture.
pub fn crest_at(time: F64) -> F64 { time * squares_per_second - margin }

fn time_to_reach(along: F64) -> F64 { (along + margin) / squares_per_second }

pub fn Roll.break_time(self, breaker: Breaker) -> F64 {
  time_to_reach(F64(@swell.side.step_of(breaker.place)) + 0.3)
}

pub fn Roll.landing_time(self, breaker: Breaker) -> F64 {
  @break_time(breaker) + 0.3 + 0.12 * F64(@swell.size.reach)
}

pub fn Roll.length(self) -> F64 {
  var length = time_to_reach(F64(@swell.side.lane_length) + margin + 0.5)
  for found in @breakers {
    breaker = found else continue
    last_splash = if breaker.units > 0 { @landing_time(breaker) } else { @break_time(breaker) }
    length = max(length, last_splash + foam_time)
  }

  length
}

// The rubble that's lying on each square, which leaves out what's in the air.
pub fn Roll.heaps_at(self, time: F64) -> List<Int> {
  var heaps = @before.squares.map(square => Int(square.rubble))
  for found in @breakers {
    breaker = found else continue
    if time >= @break_time(breaker) { heaps[breaker.place] -= breaker.units }
    if breaker.landing is some(place) and time >= @landing_time(breaker) {
      heaps[place] += breaker.units
    }
  }

  heaps
}

// The depths, which follow the rubble smoothly.
pub fn Roll.depths_at(self, time: F64) -> List<F64> {
  var depths = @before.squares.map(square => F64(square.depth()))
  for found in @breakers {
    breaker = found else continue
    units = F64(breaker.units)
    depths[breaker.place] += units * ease((time - @break_time(breaker)) / settling_time)
    place = breaker.landing else continue
    depths[place] -= units * ease((time - @landing_time(breaker)) / settling_time)
  }

  depths
}
