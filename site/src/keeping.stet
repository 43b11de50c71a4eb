// Keeps a tab's notebook and the browser's storage in step. A change shows at once, and is saved a
// moment later.
import router
import storage
import widgets/toasts
import ./drawer
import ./journal { Step }
import ./merge_notices
import ./merging { Merge }
import ./notebook { Notebook }
import ./old_notebook
import ./scan { Specimen, shape }
import ./strokes { Stroke }
import ./versions { Version }
import ./work { Work }

// `on.outside_change` says that another tab has changed the open specimen, and what came of that.
pub helper keeper(specimen: Specimen, on.outside_change: Merge) {
  var notebook = Notebook()
  var damaged = Set<Specimen>()

  // The specimens whose latest try went wrong. Each failure shows the notice again.
  var problems = Map<Specimen, Text>()
  var failures = 0

  pub live version = @notebook.shown(specimen)
  pub live work = @version.work()
  live other_tabs = storage.watch(drawer.folder, on.outside_change: catch_up())

  pub fn add(stroke: Stroke) -> Version {
    before = @notebook.add(specimen, stroke)
    catch_up()
    before
  }

  pub fn next_version(next: Work) -> Version { @notebook.sheet(specimen).next_version(next) }

  pub fn replace(seen: Version, next: Version, step: Step) -> Bool {
    is_replaced = @notebook.replace(specimen, seen, next, step)
    catch_up()
    is_replaced
  }

  task load {
    restart on specimen

    catch_up()
  }

  // Reads the open specimen afresh, and saves any specimen that needs it.
  action catch_up() {
    queue if running

    due = Set.of([specimen] + @notebook.unsaved())
    @problems.retain((number, _) => due.has(number))
    for number in due {
      await drawer.exclusively(number, () => await exchange(number))
    }
  }

  fn exchange(number: Specimen) {
    newest = await drawer.read(number) else return give_up(
      number,
      "The browser won't open specimen {number}'s strokes, or save new ones.",
    )

    note_damage(number, newest.is_damaged)
    if @notebook.take_in(shape, number, newest.work) is some(merge) { announce(number, merge) }
    writing = copy @notebook.sheet(number)
    next = writing.shown.work()
    if writing.is_unsaved() and not await drawer.write(number, next, newest) {
      what = if next.locks == newest.work.locks { "strokes" } else { "strokes and locks" }
      return give_up(
        number,
        "Specimen {number}'s latest {what} can't be saved. The browser may be out of room.",
      )
    }

    @notebook.settle(number, writing)
    @problems.swap_remove(number)
  }

  // A loss stays until it's dismissed, since she may be looking at the other tab.
  fn announce(number: Specimen, merge: Merge) {
    is_open = number == specimen
    for notice in merge_notices.of_losses(merge, number) { warn(notice) }
    if merge_notices.of_obstacles(merge, number, is_open) is some(notice) { toasts.show(notice) }
    if is_open { on.outside_change(merge) }
  }

  fn give_up(number: Specimen, problem: Str) {
    @notebook.settle(number, none)
    @problems[number] = problem
    @failures += 1
  }

  fn note_damage(number: Specimen, is_damaged: Bool) {
    if not is_damaged {
      @damaged.swap_remove(number)
    } else if @damaged.add(number) {
      warn("Specimen {number}'s saved strokes couldn't be read, so it has started empty.")
    }
  }

  task report_problems {
    run while not @problems.is_empty()
    restart on @failures

    if await toasts.show_with_button(
      @problems.values().join(" "),
      "Try again",
      kind: :error,
      duration: 0s,
    ) {
      catch_up()
    }
  }

  task guard_unsaved {
    run while not @notebook.unsaved().is_empty()

    await router.ask_before_leaving("Your latest strokes haven't been saved. Leave anyway?")
  }
}

// The old text is never mended, so its size is noted, and she's told only once.
task report_stray_damage {
  text = drawer.old_text() else return
  size = "{text.size}"
  if Storage.get(:local, "notebook.reported") != size and old_notebook.has_stray_damage(text) {
    warn("Some of your saved strokes couldn't be read, and there's no telling which specimen's.")
    _ = Storage.set(:local, "notebook.reported", size)
  }
}

fn warn(text: Str) { toasts.show(text, kind: :error, duration: 0s) }
