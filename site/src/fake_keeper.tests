// Uses a notebook as bench.stet and keeping.stet do, with a plain value in place of storage.
import ./block { Shape }
import ./journal { Step }
import ./notebook { Notebook }
import ./scan { Specimen }
import ./work { Work }

// Makes a step that leads to this work.
pub fn change(edit notebook: Notebook, specimen: Specimen, next: Work, step: Step) {
  sheet = copy notebook.sheet(specimen)
  expect notebook.replace(specimen, sheet.shown, sheet.next_version(next), step)
}

// How many removals she's told were dropped, and whether she's told of a lesson or of a lock.
pub data Told { removals: Size = 0, of_lesson: Bool = false, of_lock: Bool = false }

// Takes in what's stored, and then writes if anything is unsaved. So a lack of room only matters
// then. It gives none unless what was stored is news.
pub fn exchange(
  edit notebook: Notebook,
  shape: Shape,
  specimen: Specimen,
  edit stored: Work,
  has_room: Bool,
) -> Told? {
  own = copy notebook.sheet(specimen)
  skips = notebook.take_in(shape, specimen, stored)
  writing = copy notebook.sheet(specimen)
  is_saved = has_room or not writing.is_unsaved()
  if is_saved { stored = writing.shown.work() }
  notebook.settle(specimen, if is_saved { some(writing) } else { none })
  Told {
    removals: own.removals_dropped_by(writing.saved).size,
    of_lesson: not own.strokes_that_are(:dropped_lesson).is_empty(),
    of_lock: not (try skips).is_empty(),
  }
}
