// A tab gives each stroke a number, which tells it from any other that's exactly like it. The
// numbers are the tab's own, and aren't saved.
import ./locks { Lock }
import ./strokes { Stroke }
import ./work { Work }

pub data Numbered { number: Int, stroke: Stroke }

// The work as it stood at one time.
pub data Version { strokes: List<Numbered> = [], locks: List<Lock> = [] }

pub fn Version.work(self) -> Work {
  Work { strokes: @strokes.map(it => it.stroke), locks: @locks }
}

pub fn Version.has(self, number: Int) -> Bool { @strokes.any(it => it.number == number) }

pub fn Version.missing_from(self, other: Version) -> List<Numbered> {
  @strokes.filter(it => not other.has(it.number))
}

// Numbers some later work. A stroke that's still there keeps its number, and the others get numbers
// from `unused` up. Of two that are alike, it's the later that has gone, as it is by a removal.
pub fn Version.followed_by(self, later: Work, unused: Int) -> Version {
  claim result.work() == later
  claim every it in result.strokes {
    @has(it.number) or unused <= it.number < unused + later.strokes.size
  }

  // If strokes have only been added, they're all new, even one that's like an earlier one.
  spec is_longer = @strokes.size <= later.strokes.size
    and every at in 0..@strokes.size { later.strokes[at] == @strokes[at].stroke }
  claim if is_longer {
    every at, it in result.strokes {
      it.number == if at < @strokes.size { @strokes[at].number } else { unused + at }
    }
  }

  // If one has only been taken out, none of the rest is taken for new.
  claim every gone in 0..@strokes.size {
    if is_all_but(gone, @strokes, later) {
      every it in result.strokes { @has(it.number) }
    }
  }

  var numbered = List<Numbered>(), passed = 0
  for at, stroke in later.strokes {
    invariant 0 <= passed <= @strokes.size and numbered.map(it => it.stroke) == later.strokes[..at]
    invariant every it in numbered { @has(it.number) or unused <= it.number < unused + at }
    invariant if is_longer {
      passed == min(at, @strokes.size) and every done, it in numbered {
        it.number == if done < @strokes.size { @strokes[done].number } else { unused + done }
      }
    }

    invariant every gone in 0..@strokes.size {
      if is_all_but(gone, @strokes, later) {
        at <= passed <= (if at <= gone { at } else { at + 1 })
          and every it in numbered { @has(it.number) }
      }
    }

    if place_of(stroke, @strokes[passed..]) is some(skipped) {
      numbered.push(Numbered { number: @strokes[passed + skipped].number, stroke })
      passed += skipped + 1
    } else {
      numbered.push(Numbered { number: unused + at, stroke })
    }
  }

  Version { strokes: numbered, locks: later.locks }
}

spec fn is_all_but(gone: Int, earlier: [Numbered], later: Work) -> Bool {
  later.strokes.size == earlier.size - 1 and every at in 0..later.strokes.size {
    later.strokes[at] == earlier[if at < gone { at } else { at + 1 }].stroke
  }
}

// A stroke never changes, unless it's the tutor's and another tab has made it skip some paint.
fn place_of(stroke: Stroke, earlier: [Numbered]) -> Size? {
  if earlier.find_where(it => it.stroke == stroke) is some(at) { return at }
  if not stroke.is_tutors() { return none }
  earlier.find_where(it => it.stroke.skipping(stroke.skipped.keys()) == stroke)
}
