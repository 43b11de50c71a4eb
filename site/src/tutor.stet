// A tutor who knows what's in the block, and paints one slice as an example.
import ./block { Shape }
import ./labels { Label }
import ./marking { Naming }
import ./separation { Separation }
import ./slices { Point, Slice }
import ./strokes { BrushSize, Stroke, tutors_path }

const strokes_per_label = 3
const longest_stroke = 28

// A stroke is taken to settle the cells under a brush this wide.
const influence: BrushSize = 9

// Short, straight strokes through the cells that are wrong or in doubt. They're always right, and
// never change a cell that's already painted or locked, or use a locked bone.
pub fn lesson(truth: [Label], separation: Separation, slice: Slice) -> List<Stroke> {
  answers = answers_for(truth, separation)
  free = Label.all.filter(label => not separation.growth.locks.bones.has(label))

  // The finest brush is only for a slice whose doubts are all slivers.
  for size in [BrushSize(2), BrushSize(1)] {
    found = free.flat_map(
      label => strokes_like(Stroke { label, slice, size, path: [] }, answers, separation)
    )
    if not found.is_empty() { return found }
  }

  []
}

// The locked bones that keep the tutor from a cell of this slice that it would otherwise paint.
pub fn locks_in_the_way(truth: [Label], separation: Separation, slice: Slice) -> List<Label> {
  (answers, growth) = (answers_for(truth, separation), separation.growth)
  needy = slice.cells(growth.shape).filter(
    cell => growth.painted[cell] == :unlabeled and not is_settled(separation, cell, answers[cell])
  )
  labels.bones.filter(
    bone => growth.locks.bones.has(bone)
      and needy.any(cell => answers[cell] == bone or growth.locks.cells[cell] == bone)
  )
}

// The label that each cell should have, by her numbering.
fn answers_for(truth: [Label], separation: Separation) -> List<Label> {
  naming = Naming.of(truth, separation.growth.painted)
  truth.map(real => naming.label_for(real))
}

fn is_settled(separation: Separation, cell: Size, answer: Label) -> Bool {
  separation.growth.labels[cell] == answer and separation.rivals[cell] == :unlabeled
}

// Gives paths to a stroke that has none yet, longest first.
fn strokes_like(blank: Stroke, answers: [Label], separation: Separation) -> List<Stroke> {
  shape = separation.growth.shape
  var targets = targets_for(blank, answers, separation), found = List<Stroke>()
  for _ in 0..strokes_per_label {
    stroke = Stroke { ..blank, path: longest_run(targets) else break }
    for cell in Stroke { ..stroke, size: influence }.mark(shape).cells {
      targets.swap_remove(point_of(shape, blank.slice, cell))
    }

    found.push(stroke)
  }

  found
}

// The points that need the stroke's label, and where a dab of it would touch nothing else.
fn targets_for(blank: Stroke, answers: [Label], separation: Separation) -> Set<Point> {
  growth = separation.growth
  var targets = Set<Point>()
  for cell in blank.slice.cells(growth.shape) {
    if answers[cell] != blank.label or is_settled(separation, cell, blank.label) { continue }
    point = point_of(growth.shape, blank.slice, cell)
    dab = Stroke { ..copy blank, path: [point] }.mark(growth.shape)
    if dab.cells.all(
      other => answers[other] == blank.label
        and growth.painted[other] == :unlabeled
        and not growth.locks.has_cell(other)
    ) {
      targets.add(point)
    }
  }

  targets
}

fn point_of(shape: Shape, slice: Slice, cell: Size) -> Point {
  slice.plane.point_at(shape.spot_of(cell))
}

// The path along the longest straight or diagonal line of points. Among equals it's the middle one
// of those found, which keeps a stroke away from the edge of a wide region.
fn longest_run(points: Set<Point>) -> List<Point>? {
  var best = List<(Point, Point)>(), longest = 0
  for start in points {
    for (right, down) in [(1, 0), (0, 1), (1, 1), (-1, 1)] {
      var end = start, length = 1
      while length < longest_stroke
          and points.has(Point { column: end.column + right, row: end.row + down }) {
        (end, length) = (Point { column: end.column + right, row: end.row + down }, length + 1)
      }

      if length > longest { (best, longest) = ([], length) }
      if length == longest { best.push((start, end)) }
    }
  }

  (from, to) = try best.get(best.size / 2)
  tutors_path(from, to)
}
