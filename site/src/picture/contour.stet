// Traces smooth outlines round groups of squares, by marching squares.
import ../rules/grid { columns, place_at, rows }
import ./geometry { Point, ease }

// The samples reach one square past each edge of the map, so that every outline closes.
const samples_per_square = 5
const samples_across = (columns + 2) * samples_per_square + 1
const samples_down = (rows + 2) * samples_per_square + 1

// `cover` has a number for each square, from 0 for outside the shape to 1 for inside it. At a
// `level` of 0.5 the outlines follow the squares' edges, and at a lower one they spread further.
pub fn outlines(cover: [F64], level: F64) -> List<List<Point>> {
  heights = List.filled_by(
    samples_across * samples_down,
    sample => blend(cover, position_of(sample)) - level,
  )
  var links = link_crossings(heights), loops = List<List<Point>>()
  for start in links.keys() {
    var points = List<Point>(), edge = start
    while links.swap_remove(edge) is some(next) {
      points.push(crossing(heights, edge))
      edge = next
    }

    if not points.is_empty() { loops.push(points) }
  }

  loops
}

fn position_of(sample: Int) -> Point {
  Point {
    x: F64(sample % samples_across) / F64(samples_per_square) - 1.0,
    y: F64(sample / samples_across) / F64(samples_per_square) - 1.0,
  }
}

// Blends the cover of the four squares whose centers surround a point.
fn blend(cover: [F64], point: Point) -> F64 {
  column = (point.x - 0.5).floor().to_int_clamped(-2, columns)
  row = (point.y - 0.5).floor().to_int_clamped(-2, rows)
  east = ease(point.x - 0.5 - F64(column))
  south = ease(point.y - 0.5 - F64(row))
  upper = cover_at(cover, column, row) * (1.0 - east) + cover_at(cover, column + 1, row) * east
  lower =
    cover_at(cover, column, row + 1) * (1.0 - east) + cover_at(cover, column + 1, row + 1) * east
  upper * (1.0 - south) + lower * south
}

fn cover_at(cover: [F64], column: Int, row: Int) -> F64 {
  if 0 <= column < columns and 0 <= row < rows { cover[place_at(column, row)] } else { 0.0 }
}

// An edge joins a sample to the one east of it or south of it, and is numbered from that sample.
fn east_edge(sample: Int) -> Int { sample * 2 }

fn south_edge(sample: Int) -> Int { sample * 2 + 1 }

// For each edge that an outline crosses, the edge that it crosses next.
fn link_crossings(heights: [F64]) -> Map<Int, Int> {
  var links = Map<Int, Int>()
  for sample in 0..heights.size - samples_across {
    if sample % samples_across == samples_across - 1 { continue }
    below = sample + samples_across

    // Both lists go clockwise, and each edge follows the corner that has the same index.
    is_inside = [
      heights[sample] > 0.0,
      heights[sample + 1] > 0.0,
      heights[below + 1] > 0.0,
      heights[below] > 0.0,
    ]
    edges = [east_edge(sample), south_edge(sample + 1), east_edge(below), south_edge(sample)]
    for entry in 0..4 {
      if is_inside[entry] or not is_inside[(entry + 1) % 4] { continue }
      var exit = (entry + 1) % 4
      while is_inside[(exit + 1) % 4] { exit = (exit + 1) % 4 }
      links[edges[entry]] = edges[exit]
    }
  }

  links
}

fn crossing(heights: [F64], edge: Int) -> Point {
  from = edge / 2
  to = if edge == east_edge(from) { from + 1 } else { from + samples_across }
  position_of(from).toward(position_of(to), heights[from] / (heights[from] - heights[to]))
}
