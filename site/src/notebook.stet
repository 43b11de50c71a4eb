// What this tab knows of each specimen's work, and how much of that it has yet to save.
import ./changes { Changes, are_put_back, are_the_new_strokes, put_back }
import ./labels { Label }
import ./locks { Locks }
import ./scan { Specimen, shape }
import ./slices { Point, Slice }
import ./strokes { Stroke }
import ./work { Work }

// `saved` is what storage had when it was last looked at, and `work` is what she sees. If another
// tab turns out to have changed the specimen, only the strokes in `carried` go after its work.
// Those in `restored` lie under a saved stroke, as after the Undo of a removal, and keep their
// places.
pub data Sheet {
  saved: Work = Work {},
  work: Work = Work {},
  carried: List<Stroke> = [],
  restored: List<Stroke> = [],
  // What she has taken out by a removal, as against Undo or Clear, since it was last saved.
  removed: List<Stroke> = [],
}

// Her strokes, less as many from the end as are carried.
spec fn Sheet.beneath(self) -> [Stroke] {
  @work.strokes[..max(@work.strokes.size - @carried.size, 0)]
}

// The saved strokes that she has removed, and that another tab's work still has.
pub fn Sheet.removals_dropped_by(self, theirs: Work) -> List<Stroke> {
  Changes.between(@saved.strokes, @work.strokes).gone
    .filter(stroke => @removed.has(stroke) and theirs.strokes.has(stroke))
}

// The bones that she has locked or unlocked since then.
pub fn Sheet.unsaved_locks(self) -> List<Label> {
  labels.bones.filter(bone => @work.lock_on(bone) != @saved.lock_on(bone))
}

// Storage may have more in it than a tab has seen. So the notebook can only be changed by the
// methods here, none of which drops a stroke or a lock unseen, or touches another specimen.
pub type Notebook { sheets: Map<Specimen, Sheet> = Map() }

pub fn Notebook.new() -> Notebook { Notebook {} }

pub fn Notebook.sheet(self, specimen: Specimen) -> Sheet { @sheets.get(specimen) else Sheet {} }

pub fn Notebook.work_on(self, specimen: Specimen) -> Work { @sheet(specimen).work }

pub fn Notebook.unsaved(self) -> List<Specimen> {
  claim every specimen: Specimen {
    result.has(specimen) == (@work_on(specimen) != @sheet(specimen).saved)
  }

  @sheets.keys().filter(specimen => @work_on(specimen) != @sheet(specimen).saved)
}

spec fn differs_only_on(one: Notebook, other: Notebook, specimen: Specimen) -> Bool {
  every number: Specimen {
    number == specimen or one.sheet(number) == other.sheet(number)
  }
}

// Returns the work that the specimen had before.
pub fn Notebook.add(edit self, specimen: Specimen, stroke: Stroke) -> Work {
  spec was = (old self).sheet(specimen)
  claim result == was.work and @work_on(specimen).strokes == result.strokes + [stroke]
  claim @work_on(specimen).locks == result.locks and @sheet(specimen).restored == was.restored
  claim @sheet(specimen).carried == was.carried + [stroke] and @sheet(specimen).saved == was.saved
  claim differs_only_on(self, old self, specimen)

  sheet = @sheet(specimen)
  @sheets[specimen] = Sheet {
    ..sheet,
    work: sheet.work.with_strokes([stroke]),
    carried: sheet.carried + [stroke],
  }

  sheet.work
}

// Returns false, and changes nothing, if the specimen's work is no longer what was seen. Nothing
// that this adds is carried until `settle`, since it may not suit another tab's strokes.
pub fn Notebook.replace(edit self, specimen: Specimen, seen: Work, next: Work) -> Bool {
  spec was = (old self).sheet(specimen)
  claim every stroke in was.work.strokes {
    seen.strokes.has(stroke) or @work_on(specimen).strokes.has(stroke)
  }

  claim result == (was.work == seen)
  claim if result { @work_on(specimen) == next } else { identical(self, old self) }
  claim if result {
    @sheet(specimen).carried == was.carried.filter(stroke => next.strokes.has(stroke))
      and @sheet(specimen).restored == was.restored.filter(stroke => next.strokes.has(stroke))
  }

  claim @sheet(specimen).saved == was.saved and differs_only_on(self, old self, specimen)

  sheet = @sheet(specimen)
  if sheet.work != seen { return false }
  @sheets[specimen] = Sheet {
    ..sheet,
    work: next,
    carried: sheet.carried.filter(stroke => next.strokes.has(stroke)),
    restored: sheet.restored.filter(stroke => next.strokes.has(stroke)),
  }

  true
}

pub fn Notebook.note_removal(edit self, specimen: Specimen, stroke: Stroke) {
  spec was = (old self).sheet(specimen)
  claim @sheet(specimen) == Sheet { ..was, removed: @sheet(specimen).removed }
  claim @sheet(specimen).removed == was.removed + [stroke]
  claim differs_only_on(self, old self, specimen)

  sheet = @sheet(specimen)
  @sheets[specimen] = Sheet { ..sheet, removed: sheet.removed + [stroke] }
}

// Takes in what storage has now, and returns whether that's news. If it is, its locks take the
// place of hers, and her strokes obey them.
pub fn Notebook.take_in(edit self, specimen: Specimen, newest: Work) -> Bool {
  spec was = (old self).sheet(specimen)
  claim result == (newest != was.saved)
  claim if result {
    @work_on(specimen).strokes == @sheet(specimen).beneath() + @sheet(specimen).carried
      and @work_on(specimen).locks == newest.locks
  } else {
    identical(self, old self)
  }

  claim if result and Locks(shape, newest.locks) returns theirs {
    theirs.let_through(shape, was.carried, @sheet(specimen).carried)
      and theirs.let_through(shape, was.restored, @sheet(specimen).restored)
      and are_put_back(
        shape,
        was.restored,
        was.work.strokes,
        newest.strokes,
        theirs,
        @sheet(specimen).beneath(),
      )
  }

  claim if result and was.restored.is_empty() { @sheet(specimen).beneath() == newest.strokes }
  claim if newest.locks.is_empty() { @sheet(specimen).carried == was.carried }
  claim @sheet(specimen).saved == newest and differs_only_on(self, old self, specimen)

  // So a save that follows drops nothing that this tab hadn't seen.
  claim every stroke in newest.strokes {
    was.saved.strokes.has(stroke) or @work_on(specimen).strokes.has(stroke)
  }

  claim every lock in newest.locks {
    was.saved.locks.has(lock) or @work_on(specimen).locks.has(lock)
  }

  sheet = @sheet(specimen)
  if newest == sheet.saved { return false }
  locked = Locks(shape, newest.locks)
  beneath = put_back(shape, sheet.restored, sheet.work.strokes, newest.strokes, locked)
  carried = locked.admit_all(shape, sheet.carried)
  @sheets[specimen] = Sheet {
    saved: newest,
    work: Work { ..newest, strokes: beneath + carried },
    carried,
    restored: locked.admit_all(shape, sheet.restored),
  }

  true
}

// Ends a try at saving. `written` is what it wrote, if it succeeded. All the strokes that storage
// still lacks are carried or restored from now on.
pub fn Notebook.settle(edit self, specimen: Specimen, written: Work?) {
  spec was = (old self).sheet(specimen)
  spec stored = written else was.saved
  claim @work_on(specimen) == was.work and @sheet(specimen).saved == stored
  claim are_the_new_strokes(
    @sheet(specimen).restored,
    @sheet(specimen).carried,
    stored.strokes,
    was.work.strokes,
  )
  claim every stroke in was.work.strokes {
    stored.strokes.has(stroke)
      or @sheet(specimen).carried.has(stroke)
      or @sheet(specimen).restored.has(stroke)
  }

  claim differs_only_on(self, old self, specimen)

  work = @work_on(specimen)
  saved = written else @sheet(specimen).saved
  changes = Changes.between(saved.strokes, work.strokes)
  @sheets[specimen] = Sheet {
    saved,
    work,
    carried: changes.added,
    restored: changes.restored,
    removed: @sheet(specimen).removed.filter(stroke => changes.gone.has(stroke)),
  }
}

// A newcomer finds two strokes on the first specimen, so that there's something to see at once.
pub const example_strokes: List<Stroke> = [
  example(:bone_1, [(44, 18), (52, 16), (61, 17), (68, 20)]),
  example(:rock, [(34, 47), (48, 42), (66, 42), (84, 47)]),
]

fn example(label: Label, path: [(Int, Int)]) -> Stroke {
  Stroke {
    label,
    slice: Slice { plane: :top, index: 24 },
    size: 3,
    path: path.map(((column, row)) => Point { column, row }),
  }
}
