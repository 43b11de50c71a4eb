// This file only serves the proof of `restore` in merging.stet.
part of merging

// The tutor's strokes only lose cells, and they hid nothing.
proof fn giving_way_harms_nothing(
  shape: Shape,
  locked: Locks,
  theirs: Version,
  before: [Numbered],
  after: [Numbered],
) {
  require locked.cells.size == shape.cell_count() and after.size == before.size
  require every at in 0..before.size { is_part_of(shape, before[at], after[at]) }
  claim if would_spoil(shape, locked, theirs, after) { would_spoil(shape, locked, theirs, before) }
  claim share_of(theirs, after).map(it => it.number)
    == share_of(theirs, before).map(it => it.number)

  if before.size > 0 {
    giving_way_harms_nothing(shape, locked, theirs, before[1..], after[1..])
  }
}

spec fn is_part_of(shape: Shape, own: Numbered, rest: Numbered) -> Bool {
  if not own.stroke.is_tutors() { return identical(rest, own) }
  rest.number == own.number
    and rest.stroke.label == own.stroke.label
    and every cell in 0..shape.cell_count() {
      if rest.stroke.covers(shape, cell) { own.stroke.covers(shape, cell) }
    }
}
