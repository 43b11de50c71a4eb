// Generated sessions in two tabs, on one row of cells.
import random { Rng }
import extra/undo { History }
import ./block { Spot }
import ./changes { Changes }
import ./labels { Label }
import ./notebook { Notebook }
import ./removal { Removal }
import ./scan { shape }
import ./slices { Point, Slice }
import ./strokes { Stroke }
import ./work { Work }

type Deed = paint(Stroke) | remove(Int) | undo | redo | clear

// This uses a notebook as bench.stet and keeping.stet do.
data Tab { notebook: Notebook = Notebook(), history: History<Work> = History<Work>.new() }

fn Tab.work(self) -> Work { @notebook.work_on(1) }

fn Tab.act(edit self, deed: Deed) {
  var next = copy @work()
  match deed {
    :paint(stroke) => @history.record(@notebook.add(1, stroke))
    :remove(column) => if Removal.at(shape, next, Spot { x: column, y: 0, z: 0 })
        is :made(stroke, rest) {
      @notebook.note_removal(1, stroke)
      @change_to(rest)
    }
    :undo => if @history.undo(edit next) { expect @notebook.replace(1, @work(), next) }
    :redo => if @history.redo(edit next) {
      if Changes.between(@work().strokes, next.strokes).gone is [stroke] {
        @notebook.note_removal(1, stroke)
      }

      expect @notebook.replace(1, @work(), next)
    }
    :clear => @change_to(Work {})
  }
}

fn Tab.change_to(edit self, next: Work) {
  before = copy @work()
  if next != before and @notebook.replace(1, before, next) { @history.record(before) }
}

// Returns how many removals she's told were dropped.
fn Tab.exchange(edit self, edit stored: Work, has_room: Bool) -> Size {
  own = copy @notebook.sheet(1)
  is_news = @notebook.take_in(1, stored)
  dropped = if is_news { own.removals_dropped_by(stored).size } else { 0 }
  if has_room { stored = @work() }
  @notebook.settle(1, if has_room { some(copy stored) } else { none })
  dropped
}

fn drag(label: Label, from: Int, to: Int) -> Stroke {
  Stroke {
    label,
    slice: Slice { plane: :top, index: 0 },
    size: 1,
    path: Set.of([from, to]).keys().map(column => Point { column, row: 0 }),
  }
}

// A tag is a skipped cell that's off the row, so it tells strokes apart and changes no paint.
const first_tag = 1000

fn tagged(stroke: Stroke, tag: Int) -> Stroke {
  Stroke { ..stroke, skipped: Set.of([Size(first_tag + tag)]) }
}

// There are only four different dabs, so most are like an earlier one.
fn any_dab(edit rng: Rng) -> Stroke {
  column = rng.below(2)
  drag(if rng.chance(0.5) { :rock } else { :bone_1 }, column, column)
}

// Her last steps have no room, and then another tab paints. Gives the strokes that end up saved,
// and how many removals she's told of.
fn dabbing_session(seed: Int, has_tags: Bool) -> (List<Stroke>, Size) {
  var rng = random.new(seed), tab = Tab {}, stored = Work {}
  (saved_steps, unsaved_steps) = (rng.below(8), rng.below(8))
  for step in 0..saved_steps + unsaved_steps {
    dab = any_dab(edit rng)
    paint = Deed.paint(if has_tags { tagged(dab, step) } else { dab })
    remove = Deed.remove(rng.below(2))
    deeds = [paint, paint, paint, paint, remove, remove, remove, :undo, :undo, :redo, :clear]
    tab.act(deeds[rng.below(deeds.size)])
    _ = tab.exchange(edit stored, step < saved_steps)
  }

  stored.strokes.push(any_dab(edit rng))
  dropped = tab.exchange(edit stored, true)
  (stored.strokes.map(stroke => Stroke { ..stroke, skipped: Set() }), dropped)
}

test "a stroke fares the same, whether or not another is just like it" (seed: u16) {
  for session in 0..20 {
    own_seed = Int(seed) * 20 + session
    expect dabbing_session(own_seed, false) == dabbing_session(own_seed, true)
  }
}
