// Generated sessions in two tabs, on one row of cells.
import random { Rng }
import extra/undo { History }
import ./block { Shape, Spot }
import ./labels { Label }
import ./notebook { Notebook, Step }
import ./removal { Removal }
import ./slices { Point, Slice }
import ./strokes { Stroke }
import ./versions { Version }
import ./work { Work }

const row = Shape { width: 6, depth: 1, height: 1 }

type Deed = paint(Stroke) | remove(Int) | undo | redo | clear

// This uses a notebook as bench.stet and keeping.stet do.
data Tab { notebook: Notebook = Notebook(), history: History<Version> = History<Version>.new() }

fn Tab.work(self) -> Work { @notebook.shown(1).work() }

fn Tab.act(edit self, deed: Deed) {
  seen = copy @notebook.shown(1)
  var next = copy seen
  match deed {
    :paint(stroke) => @history.record(@notebook.add(1, stroke))
    :remove(column) => if Removal.at(row, @work(), Spot { x: column, y: 0, z: 0 })
        is :made(_, rest) {
      @change_to(rest, :removal)
    }
    :undo => if @history.undo(edit next) { expect @notebook.replace(1, seen, next, :undo) }
    :redo => if @history.redo(edit next) { expect @notebook.replace(1, seen, next, :redo) }
    :clear => @change_to(Work {}, :other)
  }
}

fn Tab.change_to(edit self, next: Work, step: Step) {
  if next == @work() { return }
  sheet = copy @notebook.sheet(1)
  expect @notebook.replace(1, sheet.shown, sheet.next_version(next), step)
  @history.record(sheet.shown)
}

// Returns how many removals she's told were dropped.
fn Tab.exchange(edit self, edit stored: Work, has_room: Bool) -> Size {
  own = copy @notebook.sheet(1)
  is_news = @notebook.take_in(row, 1, stored)
  dropped = if is_news { own.removals_dropped_by(@notebook.sheet(1).saved).size } else { 0 }
  if has_room { stored = @work() }
  @notebook.settle(1, if has_room { some(@notebook.sheet(1)) } else { none })
  dropped
}

fn drag(label: Label, from: Int, to: Int) -> Stroke {
  Stroke {
    label,
    slice: Slice { plane: :top, index: 0 },
    size: 1,
    path: Set.of([from, to]).keys().map(column => Point { column, row: 0 }),
  }
}

// A tag is a skipped cell that's off the row, so it tells strokes apart and changes no paint.
const first_tag = 1000

fn tagged(stroke: Stroke, tag: Int) -> Stroke {
  Stroke { ..stroke, skipped: Set.of([Size(first_tag + tag)]) }
}

// There are only four different dabs, so most are like an earlier one.
fn any_dab(edit rng: Rng) -> Stroke {
  column = rng.below(2)
  drag(if rng.chance(0.5) { :rock } else { :bone_1 }, column, column)
}

// Her last steps have no room, and then another tab paints. Gives the strokes that end up saved,
// and how many removals she's told of.
fn dabbing_session(seed: Int, has_tags: Bool) -> (List<Stroke>, Size) {
  var rng = random.new(seed), tab = Tab {}, stored = Work {}
  (saved_steps, unsaved_steps) = (rng.below(8), rng.below(8))
  for step in 0..saved_steps + unsaved_steps {
    dab = any_dab(edit rng)
    paint = Deed.paint(if has_tags { tagged(dab, step) } else { dab })
    remove = Deed.remove(rng.below(2))
    deeds = [paint, paint, paint, paint, remove, remove, remove, :undo, :undo, :redo, :clear]
    tab.act(deeds[rng.below(deeds.size)])
    _ = tab.exchange(edit stored, step < saved_steps)
  }

  stored.strokes.push(any_dab(edit rng))
  dropped = tab.exchange(edit stored, true)
  (stored.strokes.map(stroke => Stroke { ..stroke, skipped: Set() }), dropped)
}

test "a stroke fares the same, whether or not another is just like it" (seed: u16) {
  for session in 0..20 {
    own_seed = Int(seed) * 20 + session
    expect dabbing_session(own_seed, false) == dabbing_session(own_seed, true)
  }
}
