// How a list of strokes differs from an earlier one. A removal or its Undo can change the middle of
// the list, so the strokes after the first difference aren't all new.
import ./block { Shape }
import ./locks { Locks }
import ./strokes { Stroke }

part proofs/changes

// Of the new strokes, those that are `added` come after all the earlier ones that are still there,
// and those that are `restored` lie under one.
pub data Changes { gone: List<Stroke>, restored: List<Stroke>, added: List<Stroke> }

pub fn Changes.between(earlier: [Stroke], later: [Stroke]) -> Changes {
  claim are_the_new_strokes(result.restored, result.added, earlier, later)

  var gone = List<Stroke>(), restored = List<Stroke>(), added = List<Stroke>(), passed = 0
  for at, stroke in later {
    invariant 0 <= passed <= earlier.size
      and added.size <= at
      and added == later[at - added.size..at]
    invariant if added.size == at {
      passed == 0
    } else {
      passed > 0 and earlier[passed - 1] == later[at - added.size - 1]
    }

    invariant every seen in later[..at] {
      earlier.has(seen) or restored.has(seen) or added.has(seen)
    }

    invariant if starts_with(later, earlier) {
      restored.is_empty() and passed == min(at, earlier.size) and added.size == at - passed
    }

    invariant if are_in_one_order(earlier, later) {
      every it in earlier { not restored.has(it) and not added.has(it) }
    }

    if earlier[passed..].find(stroke) is some(skipped) {
      gone.extend(earlier[passed..passed + skipped])
      restored.append(replace(edit added, []))
      passed += skipped + 1
    } else {
      added.push(stroke)
    }
  }

  Changes { gone: gone + earlier[passed..], restored, added }
}

pub spec fn are_the_new_strokes(
  restored: [Stroke],
  added: [Stroke],
  earlier: [Stroke],
  later: [Stroke],
) -> Bool {
  spec under = later.size - added.size

  // No stroke is lost, and the added ones are all those after one that was there before.
  (every stroke in later {
    earlier.has(stroke) or restored.has(stroke) or added.has(stroke)
  })
    and (every stroke in restored { later.has(stroke) })
    and under >= 0
    and added == later[under..]
    and (under == 0 or earlier.has(later[under - 1]))
    // If she has only painted, then all her strokes are added, even one that's like an earlier one.
    and (if starts_with(later, earlier) { restored.is_empty() and under == earlier.size })
    // Wherever strokes were taken out or put in, none that was there before is taken for new.
    and if are_in_one_order(earlier, later) {
      every stroke in earlier { not restored.has(stroke) and not added.has(stroke) }
    }
}

spec fn starts_with(whole: [Stroke], start: [Stroke]) -> Bool {
  start.size <= whole.size and whole[..start.size] == start
}

// The strokes that are in both lists come in the same order, and none comes twice.
spec fn are_in_one_order(earlier: [Stroke], later: [Stroke]) -> Bool {
  every second in 0..later.size {
    every first in 0..second {
      every a in 0..earlier.size {
        every b in 0..earlier.size {
          if earlier[a] == later[first] and earlier[b] == later[second] { a < b }
        }
      }
    }
  }
}

// Puts her restored strokes among another tab's, each after those that it follows in `hers`. They
// obey that tab's locks.
pub fn put_back(
  shape: Shape,
  restored: [Stroke],
  hers: [Stroke],
  theirs: [Stroke],
  locked: Locks,
) -> List<Stroke> {
  require locked.cells.size == shape.cell_count()
  claim are_put_back(shape, restored, hers, theirs, locked, result)

  var merged = List<Stroke>(), waiting: List<Stroke> = restored, passed = 0
  for done, stroke in hers {
    invariant every it in waiting { restored.has(it) }
    invariant every it in merged {
      theirs.has(it) or any made in restored { is_left_of(shape, locked, made, it) }
    }

    invariant every made in restored {
      (waiting.has(made) and not hers[..done].has(made)) or is_kept(shape, made, locked, merged)
    }

    if theirs[passed..].find(stroke) is some(skipped) {
      proof extends_both(theirs[..passed], merged, theirs[passed..passed + skipped + 1])
      merged.extend(theirs[passed..passed + skipped + 1])
      passed += skipped + 1
    } else if waiting.find(stroke) is some(at) {
      _ = waiting.remove(at)
      allowed = locked.admit(shape, stroke)
      prove every made in restored {
        if made == stroke {
          if allowed is some(left) {
            is_left_of(shape, locked, made, left)
          } else {
            is_stopped(shape, locked, made)
          }
        }
      } by {
        twins_fare_alike(shape, locked, stroke, made, allowed)
      }

      if allowed is some(rest) { merged.push(rest) }
    }
  }

  proof extends_both(theirs[..passed], merged, theirs[passed..])
  merged + theirs[passed..]
}

// All their strokes stay, in order. Between them is just what their locks leave of those restored.
pub spec fn are_put_back(
  shape: Shape,
  restored: [Stroke],
  hers: [Stroke],
  theirs: [Stroke],
  locked: Locks,
  merged: [Stroke],
) -> Bool {
  is_within(theirs, merged)
    and (if restored.is_empty() { merged == theirs })
    and (every it in theirs { merged.has(it) })
    and (every it in merged {
      theirs.has(it) or any made in restored { is_left_of(shape, locked, made, it) }
    })
    and every made in restored {
      if hers.has(made) { is_kept(shape, made, locked, merged) }
    }
}
