// All that she has done to one specimen. Each stroke keeps what it skipped, so the order of the
// locks among the strokes needn't be kept, and an unlock leaves nothing behind.
import ./block { Shape }
import ./labels { Label }
import ./locks { Lock, Locks }
import ./strokes { Stroke, paint }

pub data Work { strokes: List<Stroke> = [], locks: List<Lock> = [] }

// The locks of a damaged file may not be any that these strokes could have led to.
pub fn Work.is_sound(self, shape: Shape) -> Bool {
  if @locks.is_empty() { return true }
  locked = Locks.of(shape, @locks) else return false
  locked.fit(paint(shape, @strokes.map(stroke => stroke.mark(shape))))
}

pub fn Work.with_strokes(self, added: [Stroke]) -> Work {
  Work { ..self, strokes: @strokes + added }
}

pub fn Work.with_lock(self, lock: Lock) -> Work { Work { ..self, locks: @locks + [lock] } }

pub fn Work.without_lock(self, bone: Label) -> Work {
  claim result.strokes == @strokes
  claim every lock: Lock {
    result.locks.has(lock) == (@locks.has(lock) and lock.bone != bone)
  }

  Work { ..self, locks: @locks.filter(lock => lock.bone != bone) }
}

pub fn Work.lock_on(self, bone: Label) -> Lock? { @locks.first_where(lock => lock.bone == bone) }
