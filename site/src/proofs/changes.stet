// This file only serves the proof of `put_back` in changes.stet.
part of changes

spec fn is_kept(shape: Shape, made: Stroke, locked: Locks, merged: [Stroke]) -> Bool {
  merged.has(made)
    or is_stopped(shape, locked, made)
    or any rest in merged { is_left_of(shape, locked, made, rest) }
}

spec fn is_stopped(shape: Shape, locked: Locks, made: Stroke) -> Bool {
  opaque

  locked.leave_nothing_of(shape, made)
}

spec fn is_left_of(shape: Shape, locked: Locks, made: Stroke, rest: Stroke) -> Bool {
  opaque

  locked.leave(shape, made, rest)
}

proof fn twins_fare_alike(shape: Shape, locked: Locks, one: Stroke, other: Stroke, rest: Stroke?) {
  require one == other
  require if rest is some(left) {
    locked.leave(shape, one, left)
  } else {
    locked.leave_nothing_of(shape, one)
  }

  claim if rest is some(left) {
    is_left_of(shape, locked, other, left)
  } else {
    is_stopped(shape, locked, other)
  }

  prove every cell in 0..locked.cells.size { one.covers(shape, cell) == other.covers(shape, cell) }
}

// Whether `whole` has these strokes in their order, with any others between them.
spec fn is_within(some_of: [Stroke], whole: [Stroke]) -> Bool {
  last = whole.last() else return some_of.is_empty()
  before = whole[..whole.size - 1]
  is_within(some_of, before)
    or (some_of.last() == last and is_within(some_of[..some_of.size - 1], before))
}

proof fn extends_both(some_of: [Stroke], whole: [Stroke], more: [Stroke]) {
  require is_within(some_of, whole)
  claim is_within(some_of + more, whole + more)

  if more.size > 0 { extends_both(some_of, whole, more[..more.size - 1]) }
}
