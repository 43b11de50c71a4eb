// Cells and strokes that tests write out by hand, most of them on one row of six cells.
import ./block { Shape }
import ./labels { Label }
import ./separation { Separation, separate }
import ./slices { Point, Slice }
import ./strokes { BrushSize, Stroke, tutors_path }
import ./work { Work }

pub const row = Shape { width: 6, depth: 1, height: 1 }

// Reads a picture such as "11r2.1", in which a digit is that bone, r is rock and a dot is no label.
// Spaces are only for the eye.
pub fn cells(picture: Str) -> List<Label> {
  picture.replace(" ", "").bytes.map(symbol => match symbol {
    '.' => Label.unlabeled
    'r' => Label.rock
    else => labels.bones[symbol - '1']
  })
}

// A stroke of hers along the first row of the first top slice. A path that ends on the same point
// twice is the tutor's, so a drag that goes nowhere has just one point, as it does on the page.
pub fn drag(label: Label, from: Int, to: Int, size: BrushSize = 1) -> Stroke {
  columns: List<Int> = if from == to { [from] } else { [from, to] }
  Stroke { label, slice: Slice { plane: :top, index: 0 }, size, path: columns.map(in_first_row) }
}

pub fn dab(label: Label, column: Int, size: BrushSize = 1) -> Stroke {
  drag(label, column, column, size: size)
}

// This covers the same cells as her drag would, but its path marks it as the tutor's.
pub fn tutors_drag(label: Label, from: Int, to: Int, size: BrushSize = 1) -> Stroke {
  Stroke {
    ..drag(label, from, to, size: size),
    path: tutors_path(in_first_row(from), in_first_row(to)),
  }
}

expect tutors_drag(:rock, 2, 2).is_tutors() and not drag(:rock, 2, 2).is_tutors()

fn in_first_row(column: Int) -> Point { Point { column, row: 0 } }

// What some work grows to, on a row that's all one shade.
pub fn grown(work: Work, reach: Size? = none) -> Separation {
  separate(row, [9; 6], work.strokes.map(stroke => stroke.mark(row)), reach, locks: work.locks)
}
