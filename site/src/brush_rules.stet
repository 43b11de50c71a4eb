// Which cells a stroke should cover, for claims alone. This looks for a place on the line that's
// near enough, where the code works out a distance.
import ./slices { Point }
import ./strokes { Stroke }

pub spec fn squared(n: Int) -> Int { n * n }

// A line is cut into this many equal steps. The place on it that's nearest to any cell is then at
// the end of a step.
pub spec fn step_count(from: Point, to: Point) -> Int {
  max(squared(to.column - from.column) + squared(to.row - from.row), 1)
}

// Whether a round brush covers a point when it has gone `step` steps along a line. Every length is
// multiplied by the number of steps, to keep it whole.
pub spec fn is_under_dab(point: Point, from: Point, to: Point, size: Int, step: Int) -> Bool {
  steps = step_count(from, to)
  across = steps * (point.column - from.column) - step * (to.column - from.column)
  down = steps * (point.row - from.row) - step * (to.row - from.row)
  4 * (squared(across) + squared(down)) <= squared(size * steps)
}

pub spec fn is_swept(point: Point, from: Point, to: Point, size: Int) -> Bool {
  opaque

  any step in 0..=step_count(from, to) { is_under_dab(point, from, to, size, step) }
}

pub spec fn corner(stroke: Stroke, i: Int) -> Point {
  require -1 <= i < stroke.path.size and stroke.path.size > 0

  point = stroke.path[max(i, 0)]
  Point { column: point.column.clamp(-999, 999), row: point.row.clamp(-999, 999) }
}

// Whether the brush passes over a point on its way to the first `count` points of its path.
pub spec fn is_brushed(stroke: Stroke, count: Int, point: Point) -> Bool {
  require count <= stroke.path.size

  any i in 0..count {
    is_swept(point, corner(stroke, i - 1), corner(stroke, i), stroke.size)
  }
}
