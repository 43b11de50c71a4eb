// What she has done to a specimen since its last save. That decides what becomes of her unsaved
// work, if another tab turns out to have changed the specimen first.
import ./versions { Numbered, Version }

// `other` is a lesson, a lock, an unlock or Clear.
pub type Step = paint | removal | undo | redo | other

// A stroke that's `as_stored` has been saved, so it stays just if the other tab has kept it. One
// that's `carried` goes after that tab's work, and one that's `restored` keeps its old place.
pub type Fate = as_stored | carried | restored | dropped_lesson | dropped_redo

// A step brought the stroke with this number into her work. It `is_tried` once a try at saving has
// ended since.
pub data Arrival { number: Int, step: Step, is_tutors: Bool, is_tried: Bool = false }

fn Arrival.fate(self) -> Fate { fate_by(@step, @is_tutors, @is_tried) }

table fate_by(step: Step, is_tutors: Bool, is_tried: Bool) -> Fate {
  // She has just made it, so it belongs on top of whatever is there.
  :paint | _     | _     => :carried

  // Undo has to bring back exactly what was there.
  :undo  | _     | _     => :restored

  // A lesson is only right for the paint that the tutor saw, and so is its Redo.
  _      | true  | _     => :dropped_lesson

  // All that's left is a Redo of her own stroke. If its first try at saving meets the other tab's
  // change, it went by work that was out of date, and only brings the views up to date.
  _      | false | false => :dropped_redo

  // If it has outlasted a try, she has seen it stand, and it's as safe as one that she painted.
  _      | false | true  => :carried
}

// She's told if a removal is dropped, and not if an Undo or a Clear is. Undo's history keeps only
// the work, so a Redo goes by its effect. One that takes away just one stroke is a removal, even if
// the step that it repeats was a Clear.
table is_removal(step: Step, gone_count: Size) -> Bool {
  :removal | _ => true
  :redo    | 1 => true
  _        | _ => false
}

// `removed` has the numbers of the strokes that her removals took out.
pub type Journal { pub readonly arrivals: List<Arrival> = [], pub readonly removed: List<Int> = [] }

pub fn Journal.new() -> Journal { Journal {} }

// Undo and Redo can bring one stroke in many times over, and it's the first time that counts, since
// the others only put it back. But a lesson is dropped whole, however its strokes came and went.
pub fn Journal.fate_of(self, number: Int, saved: Version) -> Fate {
  if saved.has(number) { return :as_stored }
  if @arrivals.any(it => it.number == number and it.fate() == :dropped_lesson) {
    return :dropped_lesson
  }

  // With no arrival, it's from before the last save.
  @arrivals.first_where(it => it.number == number)?.fate() else :restored
}

// Notes a step, by the strokes that it brought in and those that it took away.
pub fn Journal.after_step(self, step: Step, arrived: [Numbered], gone: [Numbered]) -> Journal {
  arrivals =
    arrived.map(it => Arrival { number: it.number, step, is_tutors: it.stroke.is_tutors() })
  removed = if is_removal(step, gone.size) { gone.map(it => it.number) } else { [] }
  Journal { arrivals: @arrivals + arrivals, removed: @removed + removed }
}

// Notes a try at saving, which got the first `written` arrivals into storage. A try that finds
// nothing to save counts as writing them all, since her work is then just what storage has. A
// removal only counts while storage has the stroke and she doesn't.
pub fn Journal.after_try(self, written: Size, saved: Version, shown: Version) -> Journal {
  Journal {
    arrivals: @arrivals[written..].map(it => Arrival { ..it, is_tried: true }),
    removed: @removed.filter(number => saved.has(number) and not shown.has(number)),
  }
}

// A merge ends her removals. Her strokes are still unsaved, so their arrivals still count.
pub fn Journal.after_merge(self) -> Journal { Journal { arrivals: @arrivals } }
