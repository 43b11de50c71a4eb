// Puts the strokes that a tab hasn't saved together with another tab's work.
import ./block { Shape }
import ./labels { Label }
import ./locks { Locks }
import ./versions { Numbered }

part proofs/merging

// What the locks leave of some strokes, in their order.
pub fn obeying(shape: Shape, locked: Locks, made: [Numbered]) -> List<Numbered> {
  require locked.cells.size == shape.cell_count()
  claim locked.let_through(shape, made.map(it => it.stroke), result.map(it => it.stroke))
  claim if locked.bones.is_empty() { result == made }

  made.filter_map(it => Numbered { number: it.number, stroke: try locked.admit(shape, it.stroke) })
}

// Puts her restored strokes among another tab's, each just after those that it follows in `hers`.
pub fn put_back(restored: [Numbered], hers: [Numbered], theirs: [Numbered]) -> List<Numbered> {
  // All their strokes stay, in order, and between them are just the restored ones.
  claim is_within(theirs, result) and if restored.is_empty() { result == theirs }
  claim every it in result { theirs.has(it) or restored.has(it) }
  claim every it in theirs { result.has(it) }

  var merged = List<Numbered>(), passed = 0
  for own in hers {
    if restored.first_where(it => it.number == own.number) is some(back) {
      merged.push(back)
    } else if theirs[passed..].find_where(it => it.number == own.number) is some(skipped) {
      proof extends_both(theirs[..passed], merged, theirs[passed..passed + skipped + 1])
      merged.extend(theirs[passed..passed + skipped + 1])
      passed += skipped + 1
    }
  }

  proof extends_both(theirs[..passed], merged, theirs[passed..])
  merged + theirs[passed..]
}

// The tutor only paints bare cells, but a stroke can be put back under a lesson that was planned
// without it. The tutor's strokes then skip its cells.
pub fn keep_tutor_off_paint(shape: Shape, laid: [Numbered]) -> List<Numbered> {
  var painted = List.filled(shape.cell_count(), Label.unlabeled), kept = List<Numbered>()
  for it in laid {
    stroke = if it.stroke.is_tutors() {
      it.stroke.skipping(it.stroke.mark(shape).cells.filter(cell => painted[cell] != :unlabeled))
    } else {
      it.stroke
    }

    stroke.mark(shape).apply(edit painted)
    kept.push(Numbered { number: it.number, stroke })
  }

  kept
}
