// Brush strokes, and the cells that they paint by hand.
import json { Json }
import ./block { Shape }
import ./labels { Label }
import ./slices { Point, Slice }

// The width of the round brush, in cells.
pub type BrushSize = Int where 1 <= it <= 9

// One drag of the brush over one slice. The eraser is a stroke of `unlabeled`.
pub data Stroke is Json { label: Label, slice: Slice, size: BrushSize, path: List<Point> }

// What a stroke leaves behind. A cell may be listed more than once.
pub data Mark { label: Label, cells: List<Size> }

// Any part of the stroke that's outside the block leaves nothing.
pub fn Stroke.mark(self, shape: Shape) -> Mark {
  claim result.label == @label
  claim every cell in result.cells {
    cell < shape.cell_count() and @slice.plane.slice_at(shape.spot_of(cell)) == @slice
  }

  var cells = List<Size>()
  for point in @points_under_brush(shape) {
    spot = @slice.spot_at(point)
    if shape.contains(spot) { cells.push(shape.cell_at(spot)) }
  }

  Mark { label: @label, cells }
}

// The brush is swept along straight lines, so a quick drag leaves no gaps.
fn Stroke.points_under_brush(self, shape: Shape) -> List<Point> {
  var points = List<Point>()
  for i, to in @path {
    from = @path[max(i - 1, 0)]
    (top, bottom) = @span(from.row, to.row, @slice.plane.rows(shape))
    (left, right) = @span(from.column, to.column, @slice.plane.columns(shape))
    for row in top..bottom {
      for column in left..right {
        point = Point { column, row }
        if distance_to_line(point, from, to) <= F64(@size) / 2.0 { points.push(point) }
      }
    }
  }

  points
}

// The rows or columns, out of `count`, that the brush might reach between `a` and `b`.
fn Stroke.span(self, a: Int, b: Int, count: Int) -> (Int, Int) {
  (max(min(a, b), @size) - @size, min(max(a, b), count - @size) + @size)
}

fn distance_to_line(point: Point, from: Point, to: Point) -> F64 {
  (x, y) = (F64(point.column) - F64(from.column), F64(point.row) - F64(from.row))
  (run, rise) = (F64(to.column) - F64(from.column), F64(to.row) - F64(from.row))
  along = if from == to { 0.0 } else { (x * run + y * rise) / (run * run + rise * rise) }
  share = along.clamp(0.0, 1.0)
  (x - share * run).hypot(y - share * rise)
}

// The label of the last mark on a cell.
pub spec fn latest_label(marks: [Mark], cell: Size) -> Label {
  last = marks.last() else return :unlabeled
  if last.cells.has(cell) { last.label } else { latest_label(marks[..marks.size - 1], cell) }
}

// The label that each cell was given by hand.
pub fn paint(shape: Shape, marks: [Mark]) -> List<Label> {
  require marks.all(mark => mark.cells.all(cell => cell < shape.cell_count()))
  claim result.size == shape.cell_count()
  claim every cell in 0..result.size { result[cell] == latest_label(marks, cell) }

  var painted = List.filled(shape.cell_count(), Label.unlabeled)
  for mark in marks { mark.apply(edit painted) }

  painted
}

fn Mark.apply(self, edit painted: [Label]) {
  claim every cell in 0..painted.size {
    painted[cell] == if @cells.has(cell) { @label } else { (old painted)[cell] }
  }

  for cell in @cells { painted[cell] = @label }
}

// Order only matters on a cell that was painted with two different labels.
pub proof fn order_is_ignored(marks: [Mark], shuffled: [Mark], cell: Size) {
  require is_permutation(marks, shuffled)
  require every a in marks {
    every b in marks {
      if a.cells.has(cell) and b.cells.has(cell) { a.label == b.label }
    }
  }

  claim latest_label(marks, cell) == latest_label(shuffled, cell)

  // In either order the label is that of some mark on the cell, and those all agree.
  comes_from_a_mark(marks, cell)
  comes_from_a_mark(shuffled, cell)
}

proof fn comes_from_a_mark(marks: [Mark], cell: Size) {
  spec label = latest_label(marks, cell)
  claim (label == :unlabeled and every mark in marks { not mark.cells.has(cell) })
    or any mark in marks { mark.cells.has(cell) and mark.label == label }

  if marks.size > 0 { comes_from_a_mark(marks[..marks.size - 1], cell) }
}
