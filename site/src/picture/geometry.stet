// Positions in the picture. The unit is one square, and the map's northwest corner is the origin.
import ../rules/grid { Place, Side, column_of, columns, place_at, row_of, rows }

// The open sea that shows on each side of the map.
pub const margin = 1.25
pub const picture_width: F64 = F64(columns) + 2.0 * margin
pub const picture_height: F64 = F64(rows) + 2.0 * margin

pub data Point { x: F64 = 0.0, y: F64 = 0.0 }

pub fn Point.plus(self, x: F64, y: F64) -> Point { Point { x: @x + x, y: @y + y } }

// The point that lies this far away in a direction, which is in radians clockwise from east.
pub fn Point.moved(self, angle: F64, distance: F64) -> Point {
  @plus(angle.cos() * distance, angle.sin() * distance)
}

pub fn Point.toward(self, other: Point, share: F64) -> Point {
  @plus((other.x - @x) * share, (other.y - @y) * share)
}

pub fn center_of(place: Place) -> Point {
  Point { x: F64(column_of(place)) + 0.5, y: F64(row_of(place)) + 0.5 }
}

// The square that a point is in, or none if it's out at sea.
pub fn place_under(point: Point) -> Place? {
  place_at(try point.x.floor().to_int(0, columns - 1), try point.y.floor().to_int(0, rows - 1))
}

// The squares on a straight line from one point's square to another's, with both of those. The line
// joins the squares' middles, so a diagonal doesn't catch the corners beside it.
pub fn places_between(from: Point, to: Point) -> List<Place> {
  (start, end) = (middle_near(from), middle_near(to))
  length = max((end.x - start.x).abs(), (end.y - start.y).abs())
  var places = List<Place>(), step = 0.0
  while step <= length {
    if place_under(start.toward(end, step / max(length, 1.0))) is some(place) { places.push(place) }
    step += 1.0
  }

  places
}

fn middle_near(point: Point) -> Point {
  Point { x: point.x.floor() + 0.5, y: point.y.floor() + 0.5 }
}

// A point in a swell's own terms: how far it is across the lanes, and how far along them.
pub fn lane_point(side: Side, across: F64, along: F64) -> Point {
  match side {
    :north => Point { x: across, y: along }
    :east => Point { x: F64(columns) - along, y: across }
    :south => Point { x: across, y: F64(rows) - along }
    :west => Point { x: along, y: across }
  }
}

// The direction in which a swell from this side travels.
pub fn heading_of(side: Side) -> F64 { F64(side.down).atan2(F64(side.across)) }

// Rises smoothly from 0 to 1 as `share` does, and is flat on either side.
pub fn ease(share: F64) -> F64 {
  t = share.clamp(0.0, 1.0)
  t * t * (3.0 - 2.0 * t)
}

// A number from 0 to 1 that looks random, but is the same in every frame.
pub fn scatter(seed: Int, index: Int) -> F64 {
  ((F64(seed) * 12.9898 + F64(index) * 78.233 + 1.0).sin() * 43758.5453).floor_mod(1.0)
}
