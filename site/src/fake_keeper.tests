// Uses a notebook as bench.stet and keeping.stet do, with a plain value in place of storage.
import ./block { Shape }
import ./journal { Step }
import ./merging { Merge }
import ./notebook { Notebook }
import ./scan { Specimen }
import ./work { Work }

// Makes a step that leads to this work.
pub fn change(edit notebook: Notebook, specimen: Specimen, next: Work, step: Step) {
  sheet = copy notebook.sheet(specimen)
  expect notebook.replace(specimen, sheet.shown, sheet.next_version(next), step)
}

// Takes in what's stored, and then writes if anything is unsaved. So a lack of room only matters
// then.
pub fn exchange(
  edit notebook: Notebook,
  shape: Shape,
  specimen: Specimen,
  edit stored: Work,
  has_room: Bool,
) -> Merge? {
  merge = notebook.take_in(shape, specimen, stored)
  writing = copy notebook.sheet(specimen)
  is_saved = has_room or not writing.is_unsaved()
  if is_saved { stored = writing.shown.work() }
  notebook.settle(specimen, if is_saved { some(writing) } else { none })
  merge
}
