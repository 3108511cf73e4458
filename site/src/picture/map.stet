// Draws all that lies on the seabed or moves above it, on a clear canvas in front of the seabed's.
import browser
import ../roll { Roll }
import ../rules/grid { square_count }
import ../rules/prospect { Prospect }
import ../rules/reef { Reef }
import ./brush { Pen, fit }
import ./forecast { draw_lane_frame, draw_lanes, draw_throws }
import ./geometry { Point, margin, picture_height, picture_width }
import ./pieces { draw_coral, draw_heap, draw_sounding }
import ./sea_life { draw_fish, draw_glints }
import ./seabed { draw_seabed }
import ./surf { draw_surf }
import ./terns { Colony, draw_nests, draw_terns }

// All that one frame shows. Times are in seconds, and `clock` drives whatever moves by itself.
pub data Scene {
  reef: Reef,
  prospect: Prospect?,
  colony: Colony,
  clock: F64,
  // The numbers are drawn larger on a small screen.
  print_size: F64 = 1.0,
  framed_lane: Int? = none,
  roll: Roll? = none,
  roll_time: F64 = 0.0,
}

pub fn Scene.depths(self) -> List<F64> {
  @roll?.depths_at(@roll_time) else @reef.squares.map(square => F64(square.depth()))
}

fn Scene.heaps(self) -> List<Int> {
  @roll?.heaps_at(@roll_time) else @reef.squares.map(square => Int(square.rubble))
}

// A pen is reset when the browser's graphics restart, so get one afresh for each painting.
pub fn map_pen(canvas: HTMLCanvasElement) -> Pen? {
  pen = try canvas.get_context("2d")
  fit(pen, picture_width, Point { x: margin, y: margin })
  pen
}

pub fn draw_map(pen: Pen, scene: Scene) {
  // Between swells, each number is its own square's depth.
  claim before draw_sounding(_, place, depth, _) {
    if scene.roll is none {
      depth == scene.reef.squares[place].floor - scene.reef.squares[place].rubble
    }
  }

  // Until the terns nest, no square goes without one.
  claim if scene.colony.nests.is_empty() {
    every place in 0..square_count { draw_sounding(_, place) called }
  }

  pen.clear_rect(-margin, -margin, picture_width, picture_height)
  if scene.prospect is some(prospect) {
    draw_lanes(pen, prospect, scene.clock)
    if scene.framed_lane is some(lane) { draw_lane_frame(pen, prospect.swell.side, lane) }
  }

  heaps = scene.heaps()
  for place, square in scene.reef.squares {
    if 1 <= square.floor - heaps[place] <= 3 { draw_glints(pen, place, scene.clock) }
    if square.has_coral and heaps[place] == 0 { draw_fish(pen, place, scene.clock) }
    if square.has_coral { draw_coral(pen, place, heaps[place] > 0, scene.clock) }
    draw_heap(pen, place, heaps[place])
  }

  if scene.prospect is some(prospect) { draw_throws(pen, prospect, scene.print_size) }
  if scene.colony.nests.is_empty() {
    for place, square in scene.reef.squares {
      draw_sounding(pen, place, square.floor - heaps[place], scene.print_size)
    }
  } else {
    draw_nests(pen, scene.colony)
  }

  if scene.roll is some(roll) { draw_surf(pen, roll, scene.roll_time) }
  draw_terns(pen, scene.colony, scene.clock)
}

pub fn draw_thumbnail(canvas: HTMLCanvasElement, reef: Reef) {
  pen = map_pen(canvas) else return
  draw_seabed(pen, reef.squares.map(square => F64(square.depth())))
  for place, square in reef.squares {
    if square.has_coral { draw_coral(pen, place, false, 0.0) }
    draw_heap(pen, place, square.rubble)
  }
}
