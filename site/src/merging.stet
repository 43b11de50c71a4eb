// Puts the strokes that a tab hasn't saved together with another tab's work.
import ./block { Shape }
import ./labels { Label }
import ./locks { Lock, Locks }
import ./strokes { Stroke }
import ./versions { Numbered, Version }

part proofs/merging

// Some strokes, and what to tell her of any that a lock has stopped.
pub data Kept { strokes: List<Numbered>, notices: List<Text> = [] }

// Puts the strokes that Undo brought back in their old places among another tab's.
pub fn restore(shape: Shape, restored: [Numbered], hers: [Numbered], theirs: Version) -> Kept {
  if restored.is_empty() { return Kept { strokes: theirs.strokes } }
  laid = put_back(restored, hers, theirs.strokes)
  fitted = fit_to_locks(shape, laid, restored, theirs.locks)
  Kept { ..fitted, strokes: keep_tutor_off_paint(shape, fitted.strokes) }
}

// Her new strokes go after another tab's, and so obey all its locks.
pub fn carry(shape: Shape, made: [Numbered], locks: [Lock]) -> Kept {
  locked = Locks(shape, locks)
  Kept {
    strokes: made.filter_map(it => Numbered { ..it, stroke: try locked.admit(shape, it.stroke) }),
    notices: made.filter_map(it => locked.notice_for(shape, it.stroke)),
  }
}

// Each restored stroke goes just after those that it follows in `hers`.
fn put_back(restored: [Numbered], hers: [Numbered], theirs: [Numbered]) -> List<Numbered> {
  // All their strokes stay, in order, and between them are just the restored ones.
  claim is_within(theirs, result) and if restored.is_empty() { result == theirs }
  claim every it in result { theirs.has(it) or restored.has(it) }
  claim every it in theirs { result.has(it) }

  var merged = List<Numbered>(), passed = 0
  for own in hers {
    if restored.first_where(it => it.number == own.number) is some(back) {
      merged.push(back)
    } else if theirs[passed..].find_where(it => it.number == own.number) is some(skipped) {
      proof extends_both(theirs[..passed], merged, theirs[passed..passed + skipped + 1])
      merged.extend(theirs[passed..passed + skipped + 1])
      passed += skipped + 1
    }
  }

  proof extends_both(theirs[..passed], merged, theirs[passed..])
  merged + theirs[passed..]
}

// A restored stroke obeys just the locks that it would spoil, and only paint that shows can spoil
// one. A lesson hides none of it, since the tutor has to give way.
fn fit_to_locks(shape: Shape, laid: [Numbered], restored: [Numbered], locks: [Lock]) -> Kept {
  locked = Locks(shape, locks)
  var kept = Kept { strokes: [] }, hidden = Set<Size>()
  for it in reverse laid {
    var stroke = copy it.stroke
    spoiled = if restored.has(it) { spoiled_by(shape, stroke, hidden, locks, locked) } else { [] }
    if not spoiled.is_empty() {
      obeyed = Locks(shape, spoiled)
      if obeyed.notice_for(shape, stroke) is some(notice) { kept.notices.insert(0, notice) }
      stroke = obeyed.admit(shape, stroke) else continue
    }

    if not stroke.is_tutors() { 
      for cell in stroke.mark(shape).cells { hidden.add(cell) }
    }
    kept.strokes.insert(0, Numbered { number: it.number, stroke })
  }

  kept
}

fn spoiled_by(
  shape: Shape,
  stroke: Stroke,
  hidden: Set<Size>,
  locks: [Lock],
  locked: Locks,
) -> List<Lock> {
  if stroke.label == :unlabeled { return [] }
  showing = stroke.mark(shape).cells.filter(cell => not hidden.has(cell))
  locks.filter(
    lock => showing.any(cell => (locked.cells[cell] == lock.bone) != (stroke.label == lock.bone))
  )
}

// The tutor only paints bare cells, but a stroke can be put back under a lesson that was planned
// without it. The tutor's strokes then skip its cells.
fn keep_tutor_off_paint(shape: Shape, laid: [Numbered]) -> List<Numbered> {
  var painted = List.filled(shape.cell_count(), Label.unlabeled), kept = List<Numbered>()
  for it in laid {
    stroke = if it.stroke.is_tutors() {
      it.stroke.skipping(it.stroke.mark(shape).cells.filter(cell => painted[cell] != :unlabeled))
    } else {
      it.stroke
    }

    stroke.mark(shape).apply(edit painted)
    kept.push(Numbered { number: it.number, stroke })
  }

  kept
}
