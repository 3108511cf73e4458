// Draws all that lies on the seabed or moves above it, on a clear canvas in front of the seabed's.
import browser
import ../rules/prospect { Prospect }
import ../rules/reef { Reef }
import ./brush { Pen, fit }
import ./forecast { draw_lanes, draw_throws }
import ./geometry { Point, margin, picture_height, picture_width }
import ./pieces { draw_coral, draw_heap, draw_sounding }

// All that one frame shows. `clock` is in seconds, and drives whatever moves by itself.
pub data Scene { reef: Reef, prospect: Prospect?, clock: F64 }

pub fn Scene.depths(self) -> List<F64> { @reef.squares.map(square => F64(square.depth())) }

pub fn map_pen(canvas: HTMLCanvasElement) -> Pen? {
  pen = try canvas.get_context("2d")
  fit(pen, picture_width, Point { x: margin, y: margin })
  pen
}

pub fn draw_map(pen: Pen, scene: Scene) {
  pen.clear_rect(-margin, -margin, picture_width, picture_height)
  if scene.prospect is some(prospect) { draw_lanes(pen, prospect, scene.clock) }
  for place, square in scene.reef.squares {
    if square.has_coral {
      draw_coral(pen, place, square.has_buried_coral(), scene.clock)
    }

    draw_heap(pen, place, square.rubble)
    draw_sounding(pen, place, square.depth())
  }

  if scene.prospect is some(prospect) { draw_throws(pen, prospect) }
}
