// Keeps a tab's notebook and the browser's storage in step. A change shows at once, and is saved a
// moment later.
import router
import storage
import widgets/toasts
import ./drawer
import ./journal { Step }
import ./notebook { Notebook, Sheet }
import ./old_notebook
import ./scan { Specimen, shape }
import ./strokes { Stroke }
import ./versions { Version }
import ./work { Work }

// `on.outside_change` says that storage has changed, and that this many of the specimen's strokes
// come before those of hers that went on top.
pub helper keeper(specimen: Specimen, on.outside_change: Size) {
  var notebook = Notebook()
  var damaged = Set<Specimen>()

  // The specimens whose latest try went wrong. Each failure shows the notice again.
  var problems = Map<Specimen, Text>()
  var failures = 0

  pub live version = @notebook.shown(specimen)
  pub live work = @version.work()
  live other_tabs = storage.watch(drawer.folder, on.outside_change: catch_up())

  pub fn add(stroke: Stroke) -> Version {
    before = @notebook.add(specimen, stroke)
    catch_up()
    before
  }

  pub fn next_version(next: Work) -> Version { @notebook.sheet(specimen).next_version(next) }

  pub fn replace(seen: Version, next: Version, step: Step) -> Bool {
    is_replaced = @notebook.replace(specimen, seen, next, step)
    catch_up()
    is_replaced
  }

  task load {
    restart on specimen

    catch_up()
  }

  // Reads the open specimen afresh, and saves any specimen that needs it.
  action catch_up() {
    queue if running

    due = Set.of([specimen] + @notebook.unsaved())
    @problems.retain((number, _) => due.has(number))
    for number in due {
      await drawer.exclusively(number, () => await exchange(number))
    }
  }

  fn exchange(number: Specimen) {
    newest = await drawer.read(number) else return give_up(
      number,
      "The browser won't open specimen {number}'s strokes, or save new ones.",
    )

    note_damage(number, newest.is_damaged)
    own = @notebook.sheet(number)
    if @notebook.take_in(shape, number, newest.work) is some(skips) {
      merged = @notebook.sheet(number)
      report_dropped_locks(number, own)
      report_dropped_lesson(number, own)
      report_dropped_removals(number, own.removals_dropped_by(merged.saved))
      report_skips(number, skips.map(obstacle => obstacle.notice()))
      if number == specimen {
        on.outside_change(merged.shown.strokes.size - merged.strokes_that_are(:carried).size)
      }
    }

    writing = copy @notebook.sheet(number)
    next = writing.shown.work()
    if writing.is_unsaved() and not await drawer.write(number, next, newest) {
      what = if next.locks == newest.work.locks { "strokes" } else { "strokes and locks" }
      return give_up(
        number,
        "Specimen {number}'s latest {what} can't be saved. The browser may be out of room.",
      )
    }

    @notebook.settle(number, writing)
    @problems.swap_remove(number)
  }

  // It's all said in one notice, since only the newest shows.
  fn report_skips(number: Specimen, reasons: [Text]) {
    if reasons.is_empty() { return }
    notice = Set.of(reasons).keys().join(" ")
    toasts.show(if number == specimen { notice } else { "On specimen {number}, {notice}" })
  }

  fn give_up(number: Specimen, problem: Str) {
    @notebook.settle(number, none)
    @problems[number] = problem
    @failures += 1
  }

  fn note_damage(number: Specimen, is_damaged: Bool) {
    if not is_damaged {
      @damaged.swap_remove(number)
    } else if @damaged.add(number) {
      warn("Specimen {number}'s saved strokes couldn't be read, so it has started empty.")
    }
  }

  task report_problems {
    run while not @problems.is_empty()
    restart on @failures

    if await toasts.show_with_button(
      @problems.values().join(" "),
      "Try again",
      kind: :error,
      duration: 0s,
    ) {
      catch_up()
    }
  }

  task guard_unsaved {
    run while not @notebook.unsaved().is_empty()

    await router.ask_before_leaving("Your latest strokes haven't been saved. Leave anyway?")
  }
}

// This stays until it's dismissed, since she may be looking at the other tab.
fn report_dropped_locks(number: Specimen, own: Sheet) {
  for bone in own.unsaved_locks() {
    deed = if own.shown.work().lock_on(bone) is none { "unlock" } else { "lock" }
    warn("Another tab changed specimen {number} first, so your {deed} of {bone.title} was dropped.")
  }
}

fn report_dropped_lesson(number: Specimen, own: Sheet) {
  if own.strokes_that_are(:dropped_lesson).is_empty() { return }
  warn("Another tab changed specimen {number} first, so the tutor's lesson was dropped.")
}

fn report_dropped_removals(number: Specimen, staying: [Stroke]) {
  what = match staying {
    [] => return
    [stroke] => "the {stroke.title()}"
    else => "{staying.size} strokes"
  }

  warn("Another tab changed specimen {number} first, so your removal of {what} was dropped.")
}

// The old text is never mended, so its size is noted, and she's told only once.
task report_stray_damage {
  text = drawer.old_text() else return
  size = "{text.size}"
  if Storage.get(:local, "notebook.reported") != size and old_notebook.has_stray_damage(text) {
    warn("Some of your saved strokes couldn't be read, and there's no telling which specimen's.")
    _ = Storage.set(:local, "notebook.reported", size)
  }
}

fn warn(text: Str) { toasts.show(text, kind: :error, duration: 0s) }
