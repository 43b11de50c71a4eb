// What a merge with another tab's work should keep and spare, for claims alone.
import ./block { Shape }
import ./labels { Label }
import ./locks { Locks }
import ./strokes { Stroke }
import ./versions { Numbered, Version }

// Whether all their strokes are among these, once each and in their order.
pub spec fn keeps_in_order(theirs: Version, merged: [Numbered]) -> Bool {
  share_of(theirs, merged).map(it => it.number) == theirs.strokes.map(it => it.number)
}

// One of the tutor's may skip more than it did, as `keep_tutor_off_paint` says.
pub spec fn is_whole(own: Numbered, merged: [Numbered]) -> Bool {
  merged.has(own) or (own.stroke.is_tutors() and any it in merged { it.number == own.number })
}

// Whether any stroke that isn't theirs would spoil a lock.
pub spec fn would_spoil(shape: Shape, locked: Locks, theirs: Version, laid: [Numbered]) -> Bool {
  first = laid.first() else return false
  would_spoil(shape, locked, theirs, laid[1..])
    or (not theirs.has(first.number) and shows_at_odds(shape, locked, first.stroke, laid[1..]))
}

// A lesson hides nothing, since the tutor has to give way.
spec fn shows_at_odds(shape: Shape, locked: Locks, stroke: Stroke, above: [Numbered]) -> Bool {
  any cell in 0..locked.cells.size {
    is_at_odds(shape, locked, stroke, cell) and not is_hidden(shape, above, cell)
  }
}

pub spec fn is_at_odds(shape: Shape, locked: Locks, stroke: Stroke, cell: Size) -> Bool {
  require cell < locked.cells.size

  stroke.covers(shape, cell)
    and stroke.label != :unlabeled
    and locked.stop(stroke.label, cell)
    and locked.cells[cell] != stroke.label
}

pub spec fn is_hidden(shape: Shape, above: [Numbered], cell: Size) -> Bool {
  any it in above { not it.stroke.is_tutors() and it.stroke.covers(shape, cell) }
}

pub spec fn share_of(theirs: Version, laid: [Numbered]) -> [Numbered] {
  laid.filter(it => theirs.has(it.number))
}

// The label of the last of these strokes on a cell.
pub spec fn paint_at(shape: Shape, laid: [Numbered], cell: Size) -> Label {
  last = laid.last() else return :unlabeled
  if last.stroke.covers(shape, cell) { return last.stroke.label }
  paint_at(shape, laid[..laid.size - 1], cell)
}

pub spec fn tutor_paints_only_bare_cells(shape: Shape, laid: [Numbered]) -> Bool {
  every at in 0..laid.size {
    every cell in 0..shape.cell_count() {
      if laid[at].stroke.is_tutors() and laid[at].stroke.covers(shape, cell) {
        paint_at(shape, laid[..at], cell) == :unlabeled
      }
    }
  }
}

// Whether `rest` is the same stroke, less the cells with paint beneath if it's the tutor's.
pub spec fn gives_way(shape: Shape, own: Numbered, rest: Numbered, beneath: [Numbered]) -> Bool {
  if not own.stroke.is_tutors() { return identical(rest, own) }
  rest.number == own.number
    and rest.stroke.is_tutors()
    and rest.stroke.label == own.stroke.label
    and every cell in 0..shape.cell_count() {
      rest.stroke.covers(shape, cell)
        == (own.stroke.covers(shape, cell) and paint_at(shape, beneath, cell) == :unlabeled)
    }
}
