// Puts the strokes that a tab hasn't saved together with another tab's work.
import ./block { Shape }
import ./labels { Label }
import ./locks { Admission, Lock, Locks, Obstacle }
import ./merge_rules {
  gives_way, is_at_odds, is_hidden, is_whole, keeps_in_order, paint_at, share_of,
  tutor_paints_only_bare_cells, would_spoil,
}
import ./strokes { Stroke }
import ./versions { Numbered, Version }

part proofs/merging

// What came of putting her unsaved work together with another tab's.
pub data Merge {
  // That tab's work, with the strokes that Undo brought back in their old places.
  base: Version,
  // What's left of her new strokes, which go after those.
  carried: List<Numbered>,
  // What was in the way of any of her strokes.
  obstacles: List<Obstacle> = [],
  dropped_locks: List<LockChange> = [],
  is_lesson_dropped: Bool = false,
  // The strokes that she had removed, and that stay.
  dropped_removals: List<Stroke> = [],
}

pub type LockChange = lock(Label) | unlock(Label)

// Some strokes, and what was in the way of any that a lock has stopped.
pub data Kept { strokes: List<Numbered>, obstacles: List<Obstacle> = [] }

// Her new strokes go after another tab's, and so obey all its locks.
pub fn carry(shape: Shape, made: [Numbered], locks: [Lock]) -> Kept {
  claim if Locks(shape, locks) returns locked {
    locked.let_through(shape, made.map(it => it.stroke), result.strokes.map(it => it.stroke))
  }

  claim if result.obstacles.is_empty() { result.strokes == made }
  claim if locks.is_empty() { result.obstacles.is_empty() }
  claim every it in result.strokes {
    any own in made { own.number == it.number }
  }

  locked = Locks(shape, locks)
  var kept = Kept { strokes: [] }
  for done, own in made {
    invariant locked.let_through(
      shape,
      made[..done].map(it => it.stroke),
      kept.strokes.map(it => it.stroke),
    )
    invariant if kept.obstacles.is_empty() { identical(kept.strokes, made[..done]) }

    admitted = locked.admit(shape, own.stroke)
    if admitted.obstacle is some(obstacle) { kept.obstacles.push(obstacle) }
    if admitted.rest is some(stroke) { kept.strokes.push(Numbered { number: own.number, stroke }) }
  }

  kept
}

// Puts the strokes that Undo brought back in their old places among another tab's.
pub fn restore(shape: Shape, restored: [Numbered], hers: [Numbered], theirs: Version) -> Kept {
  proved require every it in restored { hers.has(it) and not theirs.has(it.number) }
  claim keeps_in_order(theirs, result.strokes)
  claim every it in theirs.strokes { is_whole(it, result.strokes) }
  claim if result.obstacles.is_empty() {
    every it in restored { is_whole(it, result.strokes) }
  }

  claim every it in result.strokes {
    theirs.has(it.number) or any own in restored { own.number == it.number }
  }

  claim if restored.is_empty() {
    result.strokes == theirs.strokes
  } else {
    tutor_paints_only_bare_cells(shape, result.strokes)
  }

  claim if Locks(shape, theirs.locks) returns locked {
    not would_spoil(shape, locked, theirs, result.strokes)
  }

  // No lock takes anything if, with all of them whole, none would be spoiled.
  claim if Locks(shape, theirs.locks) returns locked
      and put_back(restored, hers, theirs) returns whole {
    would_spoil(shape, locked, theirs, whole) or result.obstacles.is_empty()
  }

  if restored.is_empty() { return Kept { strokes: theirs.strokes } }
  locked = Locks(shape, theirs.locks)
  fitted = fit_to_locks(shape, put_back(restored, hers, theirs), theirs, locked)
  strokes = keep_tutor_off_paint(shape, fitted.strokes)
  proof giving_way_harms_nothing(shape, locked, theirs, fitted.strokes, strokes)
  Kept { ..fitted, strokes }
}

// Each restored stroke goes just after those that it follows in `hers`.
fn put_back(restored: [Numbered], hers: [Numbered], theirs: Version) -> List<Numbered> {
  proved require every it in restored { hers.has(it) and not theirs.has(it.number) }
  claim identical(share_of(theirs, result), theirs.strokes)
  claim every it: Numbered {
    result.has(it) == (theirs.strokes.has(it) or restored.has(it))
  }

  var merged = List<Numbered>(), passed = 0
  for done, own in hers {
    invariant identical(share_of(theirs, merged), theirs.strokes[..passed])
    invariant every it: Numbered {
      merged.has(it)
        == (theirs.strokes[..passed].has(it) or (restored.has(it) and hers[..done].has(it)))
    }

    if restored.has(own) {
      merged.push(own)
    } else if theirs.strokes[passed..].find_where(it => it.number == own.number) is some(skipped) {
      merged.extend(theirs.strokes[passed..passed + skipped + 1])
      passed += skipped + 1
    }
  }

  merged + theirs.strokes[passed..]
}

// Each stroke that isn't theirs obeys just the locks that it would spoil.
fn fit_to_locks(shape: Shape, laid: [Numbered], theirs: Version, locked: Locks) -> Kept {
  proved require locked.lays_out(shape, theirs.locks)
  claim not would_spoil(shape, locked, theirs, result.strokes)
  claim result.obstacles.is_empty() == not would_spoil(shape, locked, theirs, laid)
  claim if result.obstacles.is_empty() { identical(result.strokes, laid) }
  claim identical(share_of(theirs, result.strokes), share_of(theirs, laid))
  claim every it in result.strokes {
    any own in laid { own.number == it.number }
  }

  var kept = Kept { strokes: [] }, hidden = Set<Size>()
  for at in reverse 0..laid.size {
    invariant every cell in 0..shape.cell_count() {
      hidden.has(cell) == is_hidden(shape, kept.strokes, cell)
    }

    invariant not would_spoil(shape, locked, theirs, kept.strokes)
    invariant kept.obstacles.is_empty() == not would_spoil(shape, locked, theirs, laid[at..])
    invariant if kept.obstacles.is_empty() { identical(kept.strokes, laid[at..]) }
    invariant identical(share_of(theirs, kept.strokes), share_of(theirs, laid[at..]))
    invariant every it in kept.strokes {
      any own in laid { own.number == it.number }
    }

    var own = copy laid[at]
    if not theirs.has(own.number) {
      admitted = readmit(shape, own.stroke, hidden, theirs.locks, locked)
      if admitted.obstacle is some(obstacle) { kept.obstacles.insert(0, obstacle) }
      own.stroke = admitted.rest else continue
    }

    if not own.stroke.is_tutors() { hide(edit hidden, own.stroke.mark(shape).cells) }
    kept.strokes.insert(0, own)
  }

  kept
}

fn hide(edit hidden: Set<Size>, cells: [Size]) {
  claim every cell: Size {
    hidden.has(cell) == ((old hidden).has(cell) or cells.has(cell))
  }

  for cell in cells { hidden.add(cell) }
}

// Puts a stroke through just the locks that it would spoil.
fn readmit(
  shape: Shape,
  stroke: Stroke,
  hidden: Set<Size>,
  locks: [Lock],
  locked: Locks,
) -> Admission {
  proved require locked.lays_out(shape, locks)
  claim (result.obstacle is none) == every cell in 0..locked.cells.size {
    hidden.has(cell) or not is_at_odds(shape, locked, stroke, cell)
  }

  claim if result.obstacle is none { identical(result.rest, some(stroke)) }
  claim if result.rest is some(rest) {
    every cell in 0..locked.cells.size {
      hidden.has(cell) or not is_at_odds(shape, locked, rest, cell)
    }
  }

  // A lock that it wouldn't spoil takes nothing from it.
  claim every cell in 0..locked.cells.size {
    if stroke.covers(shape, cell) and not (result.rest is some(rest) and rest.covers(shape, cell)) {
      any lock in locks {
        (lock.bone == stroke.label or lock.holds(cell)) and any shown in 0..locked.cells.size {
          stroke.covers(shape, shown)
            and not hidden.has(shown)
            and lock.holds(shown) != (lock.bone == stroke.label)
        }
      }
    }
  }

  if stroke.label == :unlabeled { return Admission { rest: stroke } }
  showing = stroke.mark(shape).cells.filter(cell => not hidden.has(cell))
  spoiled =
    locks.filter(lock => showing.any(cell => locked.is_spoiled(lock.bone, cell, stroke.label)))
  if spoiled.is_empty() { return Admission { rest: stroke } }
  obeyed = Locks(shape, spoiled)
  prove every cell in 0..locked.cells.size {
    if not hidden.has(cell) and is_at_odds(shape, locked, stroke, cell) {
      obeyed.stop(stroke.label, cell)
    }
  }

  obeyed.admit(shape, stroke)
}

// The tutor only paints bare cells, but a stroke can be put back under a lesson that was planned
// without it. The tutor's strokes then skip its cells.
fn keep_tutor_off_paint(shape: Shape, laid: [Numbered]) -> List<Numbered> {
  claim result.size == laid.size
    and every at in 0..laid.size { gives_way(shape, laid[at], result[at], result[..at]) }

  var painted = List.filled(shape.cell_count(), Label.unlabeled), kept = List<Numbered>()
  for done, it in laid {
    invariant painted.size == shape.cell_count()
      and every cell in 0..painted.size { painted[cell] == paint_at(shape, kept, cell) }

    invariant kept.size == done
      and every at in 0..done { gives_way(shape, laid[at], kept[at], kept[..at]) }

    stroke = if it.stroke.is_tutors() {
      it.stroke.skipping(it.stroke.mark(shape).cells.filter(cell => painted[cell] != :unlabeled))
    } else {
      it.stroke
    }

    stroke.mark(shape).apply(edit painted)
    spec beneath = kept
    prove gives_way(shape, it, Numbered { number: it.number, stroke }, beneath)
    kept.push(Numbered { number: it.number, stroke })
  }

  kept
}
