// How a list of strokes differs from an earlier one. A removal or its Undo can change the middle of
// the list, so the strokes after the first difference aren't all new.
import ./block { Shape }
import ./locks { Locks }
import ./strokes { Stroke }

// Of the new strokes, those that are `added` come after all the earlier ones that are still there,
// and those that are `restored` lie under one.
pub data Changes { gone: List<Stroke>, restored: List<Stroke>, added: List<Stroke> }

pub fn Changes.between(earlier: [Stroke], later: [Stroke]) -> Changes {
  var gone = List<Stroke>(), restored = List<Stroke>(), added = List<Stroke>(), passed = 0
  for stroke in later {
    if earlier[passed..].find(stroke) is some(skipped) {
      gone.extend(earlier[passed..passed + skipped])
      restored.append(replace(edit added, []))
      passed += skipped + 1
    } else {
      added.push(stroke)
    }
  }

  Changes { gone: gone + earlier[passed..], restored, added }
}

// Puts her restored strokes among another tab's, each after those that it follows in `hers`. They
// obey that tab's locks.
pub fn put_back(
  shape: Shape,
  restored: [Stroke],
  hers: [Stroke],
  theirs: [Stroke],
  locked: Locks,
) -> List<Stroke> {
  var merged = List<Stroke>(), waiting: List<Stroke> = restored, passed = 0
  for stroke in hers {
    if theirs[passed..].find(stroke) is some(skipped) {
      merged.extend(theirs[passed..passed + skipped + 1])
      passed += skipped + 1
    } else if waiting.find(stroke) is some(at) {
      if locked.admit(shape, waiting.remove(at)) is some(rest) { merged.push(rest) }
    }
  }

  merged + theirs[passed..]
}
