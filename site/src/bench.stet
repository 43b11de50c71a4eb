// The block that's on the bench, and the strokes and locks that have been made on it.
import storage
import worker
import extra/undo { History }
import widgets/dialog
import widgets/toasts
import ./block { Spot }
import ./differences
import ./growth { Growth }
import ./journal { Step }
import ./keeping { keeper }
import ./labels { Label }
import ./locks { Locks }
import ./merging { Merge }
import ./removal { Removal }
import ./scan { Scan, Specimen, shape }
import ./strokes { Stroke, paint }
import ./versions { Version }
import ./work { Work }

// An earlier page may have filled local storage, and a notice would be taken to be about strokes.
live last_opened = storage.slot("specimen", Specimen(1), shows_notice: false)

pub var specimen: Specimen = @last_opened.value
pub var history = History<Version>.new(max_steps: 200)

// This is none until the specimen's own scan is ready.
pub var scan: Scan? = none

live kept = keeper(@specimen, on.outside_change: restart_history(value))

pub live strokes = @kept.work.strokes
pub live marks = @strokes.map(stroke => stroke.mark(shape))
pub live painted = paint(shape, @marks)
pub live locks = @kept.work.locks
pub live locked = Locks(shape, @locks)

// The work is done in a worker if there is one, so that the page stays lively.
task load_scan {
  restart on @specimen

  number = @specimen
  @scan = await worker.run(() => Scan.of(number)) else Scan.of(number)
}

// Undo would erase what another tab has done, so it can only go back as far as the merge's base.
fn restart_history(merge: Merge) {
  differences.forget()
  @history.clear()
  var before = merge.base
  for stroke in merge.carried {
    @history.record(before)
    before.strokes.push(stroke)
  }
}

pub fn open(number: Int) {
  chosen = Specimen.of(number) else return
  if chosen == @specimen { return }
  (@specimen, @scan) = (chosen, none)
  @history.clear()
  differences.forget()
  @last_opened.set(chosen)
}

// Her own stroke goes on top of whatever has been saved.
pub fn add_stroke(stroke: Stroke) {
  admitted = @locked.admit(shape, stroke)
  if admitted.obstacle is some(obstacle) { toasts.show(obstacle.notice()) }
  if admitted.rest is some(rest) { record(@kept.add(rest)) }
}

// The tutor's strokes are one step to undo, and are only right for the paint that it saw.
pub fn add_lesson(lesson: List<Stroke>) {
  replace_work(@kept.work.with_strokes(@locked.admit_all(shape, lesson)))
}

pub fn remove_stroke(spot: Spot) {
  removal = Removal.at(shape, @kept.work, spot)
  toasts.show(removal.notice())
  if removal is :made(_, rest) { replace_work(rest, step: :removal) }
}

pub fn lock(bone: Label, grown: Growth) {
  if @kept.work.with_lock(bone, grown) is some(next) { replace_work(next) }
}

pub fn unlock(bone: Label) { replace_work(@kept.work.without_lock(bone)) }

pub action ask_to_clear() {
  skip if running

  and_locks = if @locks.is_empty() {
    ""
  } else {
    " and the {@locks.size.with_noun("lock", "locks")}"
  }

  is_sure = await dialog.confirm(
    "Clear the {@strokes.size.with_noun("stroke", "strokes")}{and_locks} on specimen {@specimen}?",
    detail: "Undo can bring them back until you reload, leave this specimen or change it in another tab.",
    accept: "Clear",
    decline: "Keep them",
    is_destructive: true,
  )
  if not is_sure { return }
  replace_work(Work {})
  differences.forget()
}

// The question is only about the work that it counted.
task withdraw_question {
  restart on @specimen, @kept.work

  ask_to_clear.stop()
}

fn replace_work(next: Work, step: Step = :other) {
  before = copy @kept.version
  if next != @kept.work and @kept.replace(before, @kept.next_version(next), step) { record(before) }
}

fn record(before: Version) {
  @history.record(before)
  differences.note_step()
}

pub fn undo() {
  var all = copy @kept.version
  if @history.undo(edit all) and @kept.replace(@kept.version, all, :undo) {
    differences.note_step()
  }
}

pub fn redo() {
  var all = copy @kept.version
  if @history.redo(edit all) and @kept.replace(@kept.version, all, :redo) {
    differences.note_step()
  }
}
