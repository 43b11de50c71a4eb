// This file only serves the proofs in strokes.stet.
part of strokes

spec fn is_in_picture(shape: Shape, plane: Plane, point: Point) -> Bool {
  0 <= point.column < plane.columns(shape) and 0 <= point.row < plane.rows(shape)
}

// The square of the distance from a point to a step on a line, times the square of the line's
// length.
spec fn miss(point: Point, from: Point, to: Point, step: Int) -> Int {
  (x, y) = (point.column - from.column, point.row - from.row)
  (run, rise) = (to.column - from.column, to.row - from.row)
  squared(x * rise - y * run) + squared(x * run + y * rise - step)
}

proof fn dab_by_distance(point: Point, from: Point, to: Point, size: Int, step: Int) {
  require from != to

  spec steps = step_count(from, to)
  claim is_under_dab(point, from, to, size, step)
    == (4 * miss(point, from, to, step) <= size * size * steps)

  spec (run, rise) = (to.column - from.column, to.row - from.row)
  prove steps == run * run + rise * rise
  prove squared(steps * (point.column - from.column) - step * run)
      + squared(steps * (point.row - from.row) - step * rise)
    == steps * miss(point, from, to, step)
}

// If the brush covers a point at any step, then it does at the nearest one.
proof fn nearest_step_decides(
  point: Point,
  from: Point,
  to: Point,
  size: Int,
  steps: Int,
  along: Int,
  least: Int,
) {
  require from != to and steps == step_count(from, to)
  require along
    == (point.column - from.column) * (to.column - from.column)
      + (point.row - from.row) * (to.row - from.row)

  spec nearest = min(max(along, 0), steps)

  require least == miss(point, from, to, nearest)

  claim is_swept(point, from, to, size) == (4 * least <= size * size * steps)

  dab_by_distance(point, from, to, size, nearest)
  prove every step in 0..=steps {
    if is_under_dab(point, from, to, size, step) { 4 * least <= size * size * steps }
  } by {
    dab_by_distance(point, from, to, size, step)
    squares_grow(along - nearest, along - step)
  }
}

proof fn squares_grow(a: Int, b: Int) { claim (a.abs() <= b.abs()) == (squared(a) <= squared(b)) }

// A position is no more than half the brush's width outside the two ends.
spec fn is_alongside(position: Int, a: Int, b: Int, size: Int) -> Bool {
  2 * min(a, b) - size <= 2 * position <= 2 * max(a, b) + size
}

proof fn stays_alongside(position: Int, a: Int, b: Int, size: Int, step: Int, steps: Int) {
  require 0 <= step <= steps and steps > 0 and size > 0

  spec gap = steps * (position - a) - step * (b - a)

  require 4 * squared(gap) <= squared(size * steps)

  claim is_alongside(position, a, b, size)

  squares_grow(2 * gap, size * steps)
}

proof fn sweep_stays_alongside(from: Point, to: Point, size: BrushSize) {
  claim every point: Point {
    if is_swept(point, from, to, size) {
      is_alongside(point.column, from.column, to.column, size)
        and is_alongside(point.row, from.row, to.row, size)
    }
  }

  spec steps = step_count(from, to)
  prove every point: Point {
    every step in 0..=steps {
      if is_under_dab(point, from, to, size, step) {
        is_alongside(point.column, from.column, to.column, size)
          and is_alongside(point.row, from.row, to.row, size)
      }
    }
  } by {
    stays_alongside(point.column, from.column, to.column, size, step, steps)
    stays_alongside(point.row, from.row, to.row, size, step, steps)
  }
}

proof fn covers_its_path(stroke: Stroke, i: Size) {
  require i < stroke.path.size
  claim is_brushed(stroke, stroke.path.size, corner(stroke, i))
}
