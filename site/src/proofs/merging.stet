// This file only serves the proof of `put_back` in merging.stet.
part of merging

// Whether `whole` has these strokes in their order, with any others between them.
spec fn is_within(some_of: [Numbered], whole: [Numbered]) -> Bool {
  last = whole.last() else return some_of.is_empty()
  before = whole[..whole.size - 1]
  is_within(some_of, before)
    or (some_of.last() == last and is_within(some_of[..some_of.size - 1], before))
}

proof fn extends_both(some_of: [Numbered], whole: [Numbered], more: [Numbered]) {
  require is_within(some_of, whole)
  claim is_within(some_of + more, whole + more)

  if more.size > 0 { extends_both(some_of, whole, more[..more.size - 1]) }
}
