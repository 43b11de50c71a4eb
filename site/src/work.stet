// All that she has done to one specimen. Each stroke keeps what it skipped, so the order of the
// locks among the strokes needn't be kept, and an unlock leaves nothing behind.
import ./block { Shape }
import ./growth { Growth }
import ./labels { Label }
import ./locks { Lock, Locks }
import ./strokes { Stroke, paint }

pub data Work { strokes: List<Stroke> = [], locks: List<Lock> = [] }

// The locks of a damaged file may not be any that these strokes could have led to.
pub fn Work.is_sound(self, shape: Shape) -> Bool {
  if @locks.is_empty() { return true }
  locked = Locks.of(shape, @locks) else return false
  locked.fit(@painted(shape))
}

pub fn Work.painted(self, shape: Shape) -> List<Label> {
  paint(shape, @strokes.map(stroke => stroke.mark(shape)))
}

pub fn Work.with_strokes(self, added: [Stroke]) -> Work {
  Work { ..self, strokes: @strokes + added }
}

pub fn Work.without_stroke(self, at: Size) -> Work {
  require at < @strokes.size

  Work { ..self, strokes: @strokes[..at] + @strokes[at + 1..] }
}

// Gives none if the bone can't be locked, or if `grown` comes from other paint or locks than these,
// since a lock that's out of date might not fit the strokes.
pub fn Work.with_lock(self, bone: Label, grown: Growth) -> Work? {
  claim if result is some(next) {
    next.strokes == @strokes
      and next.locks.size == @locks.size + 1
      and next.locks[..@locks.size] == @locks
      and next.locks[@locks.size].bone == bone
      and every cell in 0..grown.labels.size {
        next.locks[@locks.size].holds(cell) == (grown.labels[cell] == bone)
      }
  }

  is_current = grown.painted == @painted(grown.shape) and grown.locks == Locks(grown.shape, @locks)
  if not is_current or grown.locks.bones.has(bone) { return none }
  Work { ..self, locks: @locks + [try Lock.of(bone, grown.labels)] }
}

pub fn Work.without_lock(self, bone: Label) -> Work {
  claim result.strokes == @strokes
  claim every lock: Lock {
    result.locks.has(lock) == (@locks.has(lock) and lock.bone != bone)
  }

  Work { ..self, locks: @locks.filter(lock => lock.bone != bone) }
}

pub fn Work.lock_on(self, bone: Label) -> Lock? { @locks.first_where(lock => lock.bone == bone) }
