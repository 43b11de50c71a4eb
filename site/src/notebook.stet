// What this tab knows of each specimen's work, and how much of that it has yet to save.
import ./block { Shape }
import ./journal { Fate, Journal, Step }
import ./labels
import ./merge_rules { is_whole, keeps_in_order }
import ./merging { LockChange, Merge, carry, restore }
import ./scan { Specimen }
import ./strokes { Stroke }
import ./versions { Numbered, Version }
import ./work { Work }

// `saved` is what storage had when it was last looked at, `shown` is what she sees, and the journal
// says how she got from the one to the other.
pub type Sheet {
  pub readonly saved: Version = Version {},
  pub readonly shown: Version = Version {},
  journal: Journal = Journal(),
  unused: Int = 0,
}
  // So no new stroke can be taken for an earlier one.
  claim every it in @saved.strokes { it.number < @unused }
  claim every it in @shown.strokes { it.number < @unused }
  claim every it in @journal.arrivals { it.number < @unused }

// This goes by the numbers too, since a new stroke can be just like one that she has removed.
pub fn Sheet.is_unsaved(self) -> Bool { @shown != @saved }

fn Sheet.fate_of(self, own: Numbered) -> Fate { @journal.fate_of(own.number, @saved) }

fn Sheet.strokes_that_are(self, fate: Fate) -> List<Numbered> {
  @shown.strokes.filter(it => @fate_of(it) == fate)
}

fn Sheet.unsaved_locks(self) -> List<LockChange> {
  (shown, saved) = (@shown.work(), @saved.work())
  labels.bones
    .filter(bone => shown.lock_on(bone) != saved.lock_on(bone))
    .map(bone => if shown.lock_on(bone) is none { LockChange.unlock(bone) } else { :lock(bone) })
}

// Numbers the work that a step of hers leads to.
pub fn Sheet.next_version(self, next: Work) -> Version { @shown.followed_by(next, @unused) }

fn Sheet.merged_with(self, shape: Shape, theirs: Version) -> Merge {
  proved require every it in theirs.strokes { @saved.has(it.number) or it.number >= @unused }
  spec merged = result.base.strokes + result.carried

  // So a save that follows drops nothing that this tab hadn't seen.
  claim keeps_in_order(theirs, merged) and result.base.locks == theirs.locks
  claim every it in theirs.strokes { is_whole(it, merged) }

  // She loses nothing that she painted or brought back, unless a lock is named as in its way.
  claim if result.obstacles.is_empty() {
    every it in @shown.strokes {
      if @fate_of(it) is :carried | :restored { is_whole(it, merged) }
    }
  }

  // Nothing else is added, so a lesson is dropped.
  claim every it in merged {
    theirs.has(it.number) or (@shown.has(it.number) and @fate_of(it) is :carried | :restored)
  }

  // What she brought back is among their strokes, and what she painted goes after them all.
  claim if restore(shape, @strokes_that_are(:restored), @shown.strokes, theirs) returns under
      and carry(shape, @strokes_that_are(:carried), theirs.locks) returns over {
    result.base.strokes == under.strokes
      and result.carried == over.strokes
      and result.obstacles == under.obstacles + over.obstacles
  }

  // A lesson or a removal that's dropped is named as such.
  claim result.is_lesson_dropped == any it in @shown.strokes { @fate_of(it) == :dropped_lesson }
  claim every it in theirs.strokes {
    if @journal.removed.has(it.number) and not @shown.has(it.number) {
      result.dropped_removals.has(it.stroke)
    }
  }

  beneath = restore(shape, @strokes_that_are(:restored), @shown.strokes, theirs)
  on_top = carry(shape, @strokes_that_are(:carried), theirs.locks)
  Merge {
    base: Version { strokes: beneath.strokes, locks: theirs.locks },
    carried: on_top.strokes,
    obstacles: beneath.obstacles + on_top.obstacles,
    dropped_locks: @unsaved_locks(),
    is_lesson_dropped: not @strokes_that_are(:dropped_lesson).is_empty(),
    dropped_removals: theirs.missing_from(@shown)
      .filter(it => @journal.removed.has(it.number))
      .map(it => it.stroke),
  }
}

// Storage may have more in it than a tab has seen. So the notebook can only be changed by the
// methods here, none of which drops a stroke or a lock unseen, or touches another specimen.
pub type Notebook { sheets: Map<Specimen, Sheet> = Map() }

pub fn Notebook.new() -> Notebook { Notebook {} }

pub fn Notebook.sheet(self, specimen: Specimen) -> Sheet { @sheets.get(specimen) else Sheet {} }

pub fn Notebook.shown(self, specimen: Specimen) -> Version { @sheet(specimen).shown }

pub fn Notebook.unsaved(self) -> List<Specimen> {
  claim every specimen: Specimen {
    result.has(specimen) == (@shown(specimen) != @sheet(specimen).saved)
  }

  @sheets.keys().filter(specimen => @sheet(specimen).is_unsaved())
}

spec fn differs_only_on(one: Notebook, other: Notebook, specimen: Specimen) -> Bool {
  every number: Specimen {
    number == specimen or one.sheet(number) == other.sheet(number)
  }
}

// Returns what the specimen had before.
pub fn Notebook.add(edit self, specimen: Specimen, stroke: Stroke) -> Version {
  spec was = (old self).sheet(specimen)
  spec added = Numbered { number: was.unused, stroke }
  claim result == was.shown and @shown(specimen).strokes == result.strokes + [added]
  claim @shown(specimen).locks == result.locks and @sheet(specimen).saved == was.saved

  // It's a new stroke, whatever it looks like, and it changes no other's fate.
  claim @sheet(specimen).fate_of(added) == :carried
  claim every it in was.shown.strokes { @sheet(specimen).fate_of(it) == was.fate_of(it) }
  claim @sheet(specimen).journal.removed == was.journal.removed
  claim differs_only_on(self, old self, specimen)

  sheet = @sheet(specimen)
  made = Numbered { number: sheet.unused, stroke }
  @sheets[specimen] = Sheet {
    ..sheet,
    shown: Version { ..sheet.shown, strokes: sheet.shown.strokes + [made] },
    journal: sheet.journal.after_step(:paint, [made], []),
    unused: made.number + 1,
  }

  sheet.shown
}

// Makes any step but painting. Returns false, and changes nothing, if the specimen's work is no
// longer what was seen.
pub fn Notebook.replace(
  edit self,
  specimen: Specimen,
  seen: Version,
  next: Version,
  step: Step,
) -> Bool {
  require step != :paint
  spec was = (old self).sheet(specimen)
  claim every it in was.shown.strokes { seen.strokes.has(it) or @shown(specimen).strokes.has(it) }
  claim result == (was.shown == seen)
  claim if result { @shown(specimen) == next } else { identical(self, old self) }
  claim @sheet(specimen).saved == was.saved and differs_only_on(self, old self, specimen)

  // A lesson or its Redo is dropped if another tab gets in first. No other fate changes, apart from
  // a redone stroke's, so one that Undo brings back from before the last save is restored.
  claim if result {
    every it in next.strokes {
      fate = @sheet(specimen).fate_of(it)
      if seen.has(it.number) or step == :undo {
        fate == was.fate_of(it)
      } else if it.stroke.is_tutors() {
        fate is :as_stored | :dropped_lesson
      }
    }
  }

  // A removal is noted, and so is a Redo that takes away just one stroke, but no other step is.
  spec is_noted = step == :removal or (step == :redo and seen.missing_from(next).size == 1)
  claim if result {
    every number: Int {
      @sheet(specimen).journal.removed.has(number)
        == (was.journal.removed.has(number)
          or (is_noted and seen.has(number) and not next.has(number)))
    }
  }

  sheet = @sheet(specimen)
  if sheet.shown != seen { return false }
  @sheets[specimen] = Sheet {
    saved: sheet.saved,
    shown: next,
    journal: sheet.journal.after_step(step, next.missing_from(seen), seen.missing_from(next)),
    unused: max(sheet.unused, next.strokes.map(it => it.number + 1).max() else 0),
  }

  true
}

// Takes in what storage has now. If another tab has changed that, there's a merge, in which its
// locks take the place of hers.
pub fn Notebook.take_in(edit self, shape: Shape, specimen: Specimen, newest: Work) -> Merge? {
  spec was = (old self).sheet(specimen)
  claim (result is none) == (newest == was.saved.work())
  claim if result is none {
    identical(self, old self)
  } else {
    @shown(specimen).locks == newest.locks
  }

  claim @sheet(specimen).saved.work() == newest and differs_only_on(self, old self, specimen)
  claim if result is some(merge)
      and was.merged_with(shape, @sheet(specimen).saved) returns expected {
    merge == expected and @shown(specimen).strokes == merge.base.strokes + merge.carried
  }

  // If the save then fails, her strokes are as safe from the next change.
  claim every it in was.shown.strokes {
    if was.fate_of(it) != :as_stored { @sheet(specimen).fate_of(it) == was.fate_of(it) }
  }

  sheet = @sheet(specimen)
  if newest == sheet.saved.work() { return none }
  theirs = sheet.saved.followed_by(newest, sheet.unused)
  merge = sheet.merged_with(shape, theirs)
  @sheets[specimen] = Sheet {
    saved: theirs,
    shown: Version { ..theirs, strokes: merge.base.strokes + merge.carried },
    journal: sheet.journal.after_merge(),
    unused: sheet.unused + newest.strokes.size,
  }

  merge
}

// Ends a try at saving. If it succeeded, `written` is the sheet as it was when the write began.
pub fn Notebook.settle(edit self, specimen: Specimen, written: Sheet?) {
  require if written is some(earlier) { earlier.unused <= @sheet(specimen).unused }
  spec was = (old self).sheet(specimen)
  claim @shown(specimen) == was.shown and @sheet(specimen).saved == (written?.shown else was.saved)
  claim differs_only_on(self, old self, specimen)

  // A failure changes no stroke's fate, except that one of hers that's redone is carried from now
  // on.
  claim if written is none {
    every it: Numbered {
      @sheet(specimen).fate_of(it)
        == if was.fate_of(it) == :dropped_redo { Fate.carried } else { was.fate_of(it) }
    }
  }

  // After a success, any stroke that storage lacks could only come back as one that's restored.
  claim if written == was {
    every it: Numbered { @sheet(specimen).fate_of(it) is :as_stored | :restored }
  }

  // A removal stays noted until it's saved or undone.
  claim every number in was.journal.removed {
    @sheet(specimen).journal.removed.has(number)
      == (@sheet(specimen).saved.has(number) and not was.shown.has(number))
  }

  sheet = @sheet(specimen)
  saved = written?.shown else sheet.saved
  @sheets[specimen] = Sheet {
    ..sheet,
    saved,
    journal: sheet.journal.after_try(written?.journal.arrivals.size else 0, saved, sheet.shown),
  }
}
