// Takes one stroke out of the work, by a cell that it painted.
import ./block { Shape, Spot }
import ./labels { Label }
import ./locks { Locks, are_locked }
import ./report
import ./report_rules { is_anchored }
import ./strokes { Stroke }
import ./work { Work }

// `rest` is the work without the stroke. A stroke stays if that would spoil a locked `bone`.
pub type Removal = made(stroke: Stroke, rest: Work) | no_paint | stopped(bone: Label)

pub fn Removal.at(shape: Shape, work: Work, spot: Spot) -> Removal {
  claim (result is :no_paint)
    == every at in 0..work.strokes.size { not gave_label(shape, work.strokes, at, spot) }

  // It takes out just the stroke that gave the cell its label, and the others keep their order.
  claim if result is :made(stroke, rest) {
    rest.locks == work.locks and any at in 0..work.strokes.size {
      gave_label(shape, work.strokes, at, spot)
        and stroke == work.strokes[at]
        and rest.strokes == work.strokes[..at] + work.strokes[at + 1..]
    }
  }

  // It never leaves paint at odds with a lock, or a piece of a locked bone cut off from all paint.
  claim if result is :made(_, rest)
      and not rest.locks.is_empty()
      and Locks(shape, rest.locks) returns locked
      and rest.painted(shape) returns painted {
    locked.agree_with(painted)
      and every bone in locked.bones { is_anchored(shape, locked.cells, painted, bone) }
  }

  // Nothing else stops it.
  claim every at in 0..work.strokes.size {
    if result is :stopped(bone)
        and gave_label(shape, work.strokes, at, spot)
        and work.without_stroke(at) returns rest
        and Locks(shape, rest.locks) returns locked
        and rest.painted(shape) returns painted {
      locked.bones.has(bone)
        and not (locked.agree_with(painted) and is_anchored(shape, locked.cells, painted, bone))
    }
  }

  at = painter_of(shape, work.strokes, spot) else return :no_paint
  rest = work.without_stroke(at)
  if spoiled_lock(shape, rest) is some(bone) { return :stopped(bone) }
  :made(work.strokes[at], rest)
}

// Whether a stroke is the last on a cell, and isn't the eraser's.
spec fn gave_label(shape: Shape, made: [Stroke], at: Int, spot: Spot) -> Bool {
  0 <= at < made.size
    and shape.contains(spot)
    and made[at].label != :unlabeled
    and made[at].covers(shape, shape.cell_at(spot))
    and every later in at + 1..made.size { not made[later].covers(shape, shape.cell_at(spot)) }
}

fn painter_of(shape: Shape, made: [Stroke], spot: Spot) -> Size? {
  claim if result is some(at) {
    gave_label(shape, made, at, spot)
  } else {
    every at in 0..made.size { not gave_label(shape, made, at, spot) }
  }

  if not shape.contains(spot) { return none }
  cell = shape.cell_at(spot)
  at = try made.find_last_where(stroke => stroke.mark(shape).cells.has(cell))
  if made[at].label == :unlabeled { none } else { at }
}

// The paint has to agree with each lock, and each piece of a locked bone has to connect to a
// stroke.
fn spoiled_lock(shape: Shape, work: Work) -> Label? {
  if work.locks.is_empty() { return none }
  (locked, painted) = (Locks(shape, work.locks), work.painted(shape))
  spoiled = locked.spoiled_by(painted)
  locked.bones.first_where(
    bone => spoiled.has(bone)
      or not report.has_paint_in_each_piece(shape, locked.cells, painted, bone)
  )
}

pub fn Removal.notice(self) -> Text {
  match self {
    :made(stroke, _) => "Removed the {stroke.title()}."
    :no_paint => "That cell has no hand paint, so there's no stroke to remove."
    :stopped(bone) => "{are_locked([bone])}, and needs that stroke. Unlock it first."
  }
}
