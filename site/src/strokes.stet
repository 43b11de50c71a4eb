// Brush strokes, and the cells that they paint by hand.
import json { Json }
import ./block { Shape }
import ./brush_rules { corner, is_brushed, is_swept, is_under_dab, squared, step_count }
import ./labels { Label }
import ./slices { Plane, Point, Slice }

part proofs/strokes

// The width of the round brush, in cells.
pub type BrushSize = Int where 1 <= it <= 9

// A drag can go this far outside a slice. Only damaged storage has a point that's further out, and
// that's pulled in, so that the brush's sums are exact.
pub const farthest = 999

// One drag of the brush over one slice. The eraser is a stroke of `unlabeled`.
pub data Stroke {
  label: Label,
  slice: Slice,
  size: BrushSize,
  path: List<Point>,
  // The cells that were locked when it was made. It keeps them, so that an unlock can't paint them.
  // One of the tutor's also skips any paint that has been put back under it.
  skipped: Set<Size> = Set(),
}

pub Stroke is Json { omits_defaults = true }

pub fn Stroke.title(self) -> Text { "{@label.title} stroke on {@slice.title()}" }

pub fn Stroke.skipping(take self, cells: [Size]) -> Stroke {
  claim result.label == @label and result.is_tutors() == @is_tutors()
  claim every shape: Shape {
    every cell in 0..shape.cell_count() {
      result.covers(shape, cell) == (@covers(shape, cell) and not cells.has(cell))
    }
  }

  Stroke { ..self, skipped: @skipped.union(Set.of(cells)) }
}

// The tutor's path repeats its last point, which a drag never does. A field would be plainer, but a
// tab that still runs an earlier page takes a file with a new field for a damaged one.
pub fn tutors_path(from: Point, to: Point) -> List<Point> { [from, to, to] }

pub fn Stroke.is_tutors(self) -> Bool {
  @path.size >= 2 and @path[@path.size - 2] == @path[@path.size - 1]
}

// A stroke covers the cells of its slice that the brush passed over, apart from any that it
// skipped.
pub spec fn Stroke.covers(self, shape: Shape, cell: Size) -> Bool {
  @slice.plane.slice_at(shape.spot_of(cell)) == @slice
    and is_brushed(self, @path.size, @slice.plane.point_at(shape.spot_of(cell)))
    and not @skipped.has(cell)
}

// What a stroke leaves behind. A cell may be listed more than once.
pub data Mark { label: Label, cells: List<Size> }

// Any part of the stroke that's outside the block leaves nothing.
pub fn Stroke.mark(self, shape: Shape) -> Mark {
  claim result.label == @label
  claim every cell in result.cells {
    cell < shape.cell_count() and @slice.plane.slice_at(shape.spot_of(cell)) == @slice
  }

  claim every cell in 0..shape.cell_count() { result.cells.has(cell) == @covers(shape, cell) }

  // So no click is lost, however fine the brush is.
  claim every point in @path {
    if shape.contains(@slice.spot_at(point))
        and not @skipped.has(shape.cell_at(@slice.spot_at(point))) {
      result.cells.has(shape.cell_at(@slice.spot_at(point)))
    }
  }

  prove every i in 0..@path.size { is_brushed(self, @path.size, corner(self, i)) } by {
    covers_its_path(self, i)
  }

  var cells = List<Size>()
  points = @points_under_brush(shape)
  for at, point in points {
    invariant every cell in 0..shape.cell_count() {
      cells.has(cell)
        == (@slice.plane.slice_at(shape.spot_of(cell)) == @slice
          and points[..at].has(@slice.plane.point_at(shape.spot_of(cell))))
    }

    spot = @slice.spot_at(point)
    if shape.contains(spot) { cells.push(shape.cell_at(spot)) }
  }

  Mark { label: @label, cells: cells.filter(cell => not @skipped.has(cell)) }
}

// The brush is swept along straight lines, so a quick drag leaves no gaps.
fn Stroke.points_under_brush(self, shape: Shape) -> List<Point> {
  claim every point: Point {
    result.has(point)
      == (is_in_picture(shape, @slice.plane, point) and is_brushed(self, @path.size, point))
  }

  var points = List<Point>()
  for i in 0..@path.size {
    invariant every point: Point {
      points.has(point)
        == (is_in_picture(shape, @slice.plane, point) and is_brushed(self, i, point))
    }

    @sweep(shape, pulled_in(@path[max(i - 1, 0)]), pulled_in(@path[i]), edit points)
  }

  points
}

fn Stroke.sweep(self, shape: Shape, from: Point, to: Point, edit points: List<Point>) {
  claim every point: Point {
    points.has(point)
      == ((old points).has(point)
        or (is_in_picture(shape, @slice.plane, point) and is_swept(point, from, to, @size)))
  }

  proof sweep_stays_alongside(from, to, @size)
  (top, bottom) = @span(from.row, to.row, @slice.plane.rows(shape))
  (left, right) = @span(from.column, to.column, @slice.plane.columns(shape))
  for row in top..bottom {
    invariant every point: Point {
      points.has(point)
        == ((old points).has(point)
          or (top <= point.row < row
            and left <= point.column < right
            and is_swept(point, from, to, @size)))
    }

    spec above = points
    for column in left..right {
      invariant every point: Point {
        points.has(point)
          == (above.has(point)
            or (point.row == row
              and left <= point.column < column
              and is_swept(point, from, to, @size)))
      }

      point = Point { column, row }
      if is_under_line(point, from, to, @size) { points.push(point) }
    }
  }
}

fn pulled_in(point: Point) -> Point {
  Point {
    column: point.column.clamp(-farthest, farthest),
    row: point.row.clamp(-farthest, farthest),
  }
}

// The rows or columns, out of `count`, that the brush might reach between `a` and `b`.
fn Stroke.span(self, a: Int, b: Int, count: Int) -> (Int, Int) {
  (max(min(a, b) - @size, 0), min(max(a, b) + @size, count))
}

// This uses whole numbers, since rounding would decide a cell that's just on the brush's rim.
fn is_under_line(point: Point, from: Point, to: Point, size: BrushSize) -> Bool {
  claim result == is_swept(point, from, to, size)

  (x, y) = (point.column - from.column, point.row - from.row)
  if from == to { return 4 * (x * x + y * y) <= size * size }

  // The distances along the line and to one side of it are both multiplied by its length.
  (run, rise) = (to.column - from.column, to.row - from.row)
  (along, aside) = (x * run + y * rise, x * rise - y * run)
  length_squared = run * run + rise * rise
  beyond = along - along.clamp(0, length_squared)
  proof nearest_step_decides(
    point,
    from,
    to,
    size,
    length_squared,
    along,
    aside * aside + beyond * beyond,
  )
  4 * (aside * aside + beyond * beyond) <= size * size * length_squared
}

// The label of the last mark on a cell.
pub spec fn latest_label(marks: [Mark], cell: Size) -> Label {
  last = marks.last() else return :unlabeled
  if last.cells.has(cell) { last.label } else { latest_label(marks[..marks.size - 1], cell) }
}

// The label that each cell was given by hand.
pub fn paint(shape: Shape, marks: [Mark]) -> List<Label> {
  require marks.all(mark => mark.cells.all(cell => cell < shape.cell_count()))
  claim result.size == shape.cell_count()
  claim every cell in 0..result.size { result[cell] == latest_label(marks, cell) }

  var painted = List.filled(shape.cell_count(), Label.unlabeled)
  for mark in marks { mark.apply(edit painted) }

  painted
}

pub fn Mark.apply(self, edit painted: [Label]) {
  claim every cell in 0..painted.size {
    painted[cell] == if @cells.has(cell) { @label } else { (old painted)[cell] }
  }

  for cell in @cells { painted[cell] = @label }
}

// Order only matters on a cell that was painted with two different labels.
pub proof fn order_is_ignored(marks: [Mark], shuffled: [Mark], cell: Size) {
  require is_permutation(marks, shuffled)
  require every a in marks {
    every b in marks {
      if a.cells.has(cell) and b.cells.has(cell) { a.label == b.label }
    }
  }

  claim latest_label(marks, cell) == latest_label(shuffled, cell)

  // In either order the label is that of some mark on the cell, and those all agree.
  comes_from_a_mark(marks, cell)
  comes_from_a_mark(shuffled, cell)
}

proof fn comes_from_a_mark(marks: [Mark], cell: Size) {
  spec label = latest_label(marks, cell)
  claim (label == :unlabeled and every mark in marks { not mark.cells.has(cell) })
    or any mark in marks { mark.cells.has(cell) and mark.label == label }

  if marks.size > 0 { comes_from_a_mark(marks[..marks.size - 1], cell) }
}
