// Takes one stroke out of the work, by a cell that it painted.
import ./block { Shape, Spot }
import ./labels { Label }
import ./locks { Locks, are_locked }
import ./report
import ./strokes { Stroke }
import ./work { Work }

// `rest` is the work without the stroke. A stroke stays if that would spoil a locked `bone`.
pub type Removal = made(stroke: Stroke, rest: Work) | no_paint | stopped(bone: Label)

pub fn Removal.at(shape: Shape, work: Work, spot: Spot) -> Removal {
  at = painter_of(shape, work.strokes, spot) else return :no_paint
  rest = Work { ..work, strokes: work.strokes[..at] + work.strokes[at + 1..] }
  if spoiled_lock(shape, rest) is some(bone) { return :stopped(bone) }
  :made(work.strokes[at], rest)
}

// Which of the strokes gave a cell its label. An erased cell has none.
fn painter_of(shape: Shape, made: [Stroke], spot: Spot) -> Size? {
  if not shape.contains(spot) { return none }
  cell = shape.cell_at(spot)
  at = try made.find_last_where(stroke => stroke.mark(shape).cells.has(cell))
  if made[at].label == :unlabeled { none } else { at }
}

// A locked bone keeps its cells, and a painted cell its label, so the two have to agree. Each piece
// of the bone also has to connect to a stroke.
fn spoiled_lock(shape: Shape, work: Work) -> Label? {
  if work.locks.is_empty() { return none }
  (locked, painted) = (Locks(shape, work.locks), work.painted(shape))
  locked.bones.first_where(
    bone => not agree_on(bone, locked.cells, painted)
      or not report.has_paint_in_each_piece(shape, locked.cells, painted, bone)
  )
}

fn agree_on(bone: Label, cells: [Label], painted: [Label]) -> Bool {
  for cell, label in painted {
    if label != :unlabeled and (label == bone) != (cells[cell] == bone) { return false }
  }

  true
}

pub fn Removal.notice(self) -> Text {
  match self {
    :made(stroke, _) => "Removed the {stroke.title()}."
    :no_paint => "That cell has no hand paint, so there's no stroke to remove."
    :stopped(bone) => "{are_locked([bone])}, and needs that stroke. Unlock it first."
  }
}
