// The block that's on the bench, and the strokes that have been made on it.
import storage
import worker
import extra/undo { History }
import widgets/toasts
import ./notebook { Notebook }
import ./scan { Scan, Specimen, shape }
import ./strokes { Stroke, paint }

// Undo would erase what another tab has painted, so its changes end the history.
live notebook = storage.slot("notebook", Notebook.first(), on.outside_change: @history.clear())
live last_opened = storage.slot("specimen", Specimen(1))

pub var specimen: Specimen = @last_opened.value
pub var history = History<List<Stroke>>.new(max_steps: 200)

// This is none until the specimen's own scan is ready.
pub var scan: Scan? = none

pub live strokes = @notebook.value.strokes_on(@specimen)
pub live marks = @strokes.map(stroke => stroke.mark(shape))
pub live painted = paint(shape, @marks)

// The work is done in a worker if there is one, so that the page stays lively.
task load_scan {
  restart on @specimen

  number = @specimen
  @scan = await worker.run(() => Scan.of(number)) else Scan.of(number)
}

task report_damage {
  run while @notebook.is_unreadable

  toasts.show(
    "Your saved strokes couldn't be read, so the page has started afresh.",
    kind: :error,
    duration: 0s,
  )
}

pub fn open(number: Int) {
  chosen = Specimen.of(number) else return
  if chosen == @specimen { return }
  (@specimen, @scan) = (chosen, none)
  @history.clear()
  @last_opened.set(chosen)
}

// Her own stroke goes on top of whatever has been saved.
pub fn add_stroke(stroke: Stroke) {
  number = @specimen
  before = @notebook.change(it => it.add(number, stroke))
  @history.record(before)
}

// The tutor's strokes are one step to undo, and are only right for the paint that it saw.
pub fn add_lesson(lesson: List<Stroke>) { replace_strokes(@strokes + copy lesson) }

pub fn clear() { replace_strokes([]) }

fn replace_strokes(next: List<Stroke>) {
  before = copy @strokes
  if next != before and save(next) { @history.record(before) }
}

pub fn undo() {
  var all = copy @strokes
  if @history.undo(edit all) { _ = save(all) }
}

pub fn redo() {
  var all = copy @strokes
  if @history.redo(edit all) { _ = save(all) }
}

// If another tab has changed the strokes unheard, this takes those in instead, and returns false.
fn save(next: List<Stroke>) -> Bool {
  (number, seen) = (@specimen, @strokes)
  @notebook.change(it => it.replace(number, seen, next))
}
