// What this tab knows of each specimen's work, and how much of that it has yet to save.
import ./block { Shape }
import ./labels { Label }
import ./locks { Obstacle }
import ./merge_rules { is_whole, keeps_in_order }
import ./merging { Kept, carry, restore }
import ./scan { Specimen }
import ./strokes { Stroke }
import ./versions { Numbered, Version }
import ./work { Work }

// A change other than painting a stroke.
pub type Step = removal | undo | redo | other

// How a stroke came into her work. One of hers that Redo made again is `redone` until a try at
// saving, and then counts as painted.
type Origin = painted | taught | brought_back | redone
data Arrival { number: Int, origin: Origin }

table origin_by(step: Step, is_tutors: Bool) -> Origin {
  :undo | _     => :brought_back
  _     | true  => :taught
  _     | false => :redone
}

// What becomes of a stroke if another tab turns out to have changed the specimen. One that's
// `carried` goes after that tab's work, and one that's `restored` keeps its place. A lesson is only
// right for the paint that the tutor saw.
pub type Fate = as_stored | carried | restored | dropped_lesson | dropped_redo

// `saved` is what storage had when it was last looked at, and `shown` is what she sees. The
// arrivals and the removals are hers since then.
pub type Sheet {
  pub readonly saved: Version = Version {},
  pub readonly shown: Version = Version {},
  arrivals: List<Arrival> = [],
  removed: List<Int> = [],
  unused: Int = 0,
}
  // So no new stroke can be taken for an earlier one.
  claim every it in @saved.strokes { it.number < @unused }
  claim every it in @shown.strokes { it.number < @unused }
  claim every it in @arrivals { it.number < @unused }

// This goes by the numbers too, since a new stroke can be just like one that she has removed.
pub fn Sheet.is_unsaved(self) -> Bool { @shown != @saved }

// Undo and Redo can bring a stroke in many times over. It's the first time that counts, unless one
// was in a lesson.
pub fn Sheet.fate_of(self, own: Numbered) -> Fate {
  if @saved.has(own.number) { return :as_stored }
  if @arrivals.has(Arrival { number: own.number, origin: :taught }) { return :dropped_lesson }
  match @arrivals.first_where(it => it.number == own.number)?.origin {
    some(:painted) => :carried
    some(:redone) => :dropped_redo
    else => :restored
  }
}

pub fn Sheet.strokes_that_are(self, fate: Fate) -> List<Numbered> {
  @shown.strokes.filter(it => @fate_of(it) == fate)
}

// The saved strokes that she has removed, and that another tab's work still has.
pub fn Sheet.removals_dropped_by(self, theirs: Version) -> List<Stroke> {
  theirs.missing_from(@shown).filter(it => @removed.has(it.number)).map(it => it.stroke)
}

// The bones that she has locked or unlocked since then.
pub fn Sheet.unsaved_locks(self) -> List<Label> {
  (shown, saved) = (@shown.work(), @saved.work())
  labels.bones.filter(bone => shown.lock_on(bone) != saved.lock_on(bone))
}

// Numbers the work that a step of hers leads to.
pub fn Sheet.next_version(self, next: Work) -> Version { @shown.followed_by(next, @unused) }

fn Sheet.merged_with(self, shape: Shape, theirs: Version) -> Kept {
  proved require every it in theirs.strokes { @saved.has(it.number) or it.number >= @unused }

  // So a save that follows drops nothing that this tab hadn't seen.
  claim keeps_in_order(theirs, result.strokes)
  claim every it in theirs.strokes { is_whole(it, result.strokes) }

  // She loses nothing that she painted or brought back, unless she's told of a lock.
  claim if result.obstacles.is_empty() {
    every it in @shown.strokes {
      if @fate_of(it) is :carried | :restored { is_whole(it, result.strokes) }
    }
  }

  // Nothing else is added, so a lesson is dropped.
  claim every it in result.strokes {
    theirs.has(it.number) or (@shown.has(it.number) and @fate_of(it) is :carried | :restored)
  }

  // What she brought back is among their strokes, and what she painted goes after them all.
  claim if restore(shape, @strokes_that_are(:restored), @shown.strokes, theirs) returns under
      and carry(shape, @strokes_that_are(:carried), theirs.locks) returns over {
    result.strokes == under.strokes + over.strokes
      and result.obstacles == under.obstacles + over.obstacles
  }

  beneath = restore(shape, @strokes_that_are(:restored), @shown.strokes, theirs)
  on_top = carry(shape, @strokes_that_are(:carried), theirs.locks)
  Kept {
    strokes: beneath.strokes + on_top.strokes,
    obstacles: beneath.obstacles + on_top.obstacles,
  }
}

// Storage may have more in it than a tab has seen. So the notebook can only be changed by the
// methods here, none of which drops a stroke or a lock unseen, or touches another specimen.
pub type Notebook { sheets: Map<Specimen, Sheet> = Map() }

pub fn Notebook.new() -> Notebook { Notebook {} }

pub fn Notebook.sheet(self, specimen: Specimen) -> Sheet { @sheets.get(specimen) else Sheet {} }

pub fn Notebook.shown(self, specimen: Specimen) -> Version { @sheet(specimen).shown }

pub fn Notebook.unsaved(self) -> List<Specimen> {
  claim every specimen: Specimen {
    result.has(specimen) == (@shown(specimen) != @sheet(specimen).saved)
  }

  @sheets.keys().filter(specimen => @sheet(specimen).is_unsaved())
}

spec fn differs_only_on(one: Notebook, other: Notebook, specimen: Specimen) -> Bool {
  every number: Specimen {
    number == specimen or one.sheet(number) == other.sheet(number)
  }
}

// Returns what the specimen had before.
pub fn Notebook.add(edit self, specimen: Specimen, stroke: Stroke) -> Version {
  spec was = (old self).sheet(specimen)
  spec added = Numbered { number: was.unused, stroke }
  claim result == was.shown and @shown(specimen).strokes == result.strokes + [added]
  claim @shown(specimen).locks == result.locks and @sheet(specimen).saved == was.saved

  // It's a new stroke, whatever it looks like, and it changes no other's fate.
  claim @sheet(specimen).fate_of(added) == :carried
  claim every it in was.shown.strokes { @sheet(specimen).fate_of(it) == was.fate_of(it) }
  claim differs_only_on(self, old self, specimen)

  sheet = @sheet(specimen)
  number = sheet.unused
  @sheets[specimen] = Sheet {
    ..sheet,
    shown: Version { ..sheet.shown, strokes: sheet.shown.strokes + [Numbered { number, stroke }] },
    arrivals: sheet.arrivals + [Arrival { number, origin: :painted }],
    unused: number + 1,
  }

  sheet.shown
}

// Returns false, and changes nothing, if the specimen's work is no longer what was seen.
pub fn Notebook.replace(
  edit self,
  specimen: Specimen,
  seen: Version,
  next: Version,
  step: Step,
) -> Bool {
  spec was = (old self).sheet(specimen)
  claim every it in was.shown.strokes { seen.strokes.has(it) or @shown(specimen).strokes.has(it) }
  claim result == (was.shown == seen)
  claim if result { @shown(specimen) == next } else { identical(self, old self) }
  claim @sheet(specimen).saved == was.saved and differs_only_on(self, old self, specimen)

  // A lesson or its Redo is dropped if another tab gets in first. No other fate changes, apart from
  // a redone stroke's, so one that Undo brings back from before the last save is restored.
  claim if result {
    every it in next.strokes {
      fate = @sheet(specimen).fate_of(it)
      if seen.has(it.number) or step == :undo {
        fate == was.fate_of(it)
      } else if it.stroke.is_tutors() {
        fate is :as_stored | :dropped_lesson
      }
    }
  }

  sheet = @sheet(specimen)
  if sheet.shown != seen { return false }
  arrived = next.missing_from(seen)
    .map(it => Arrival { number: it.number, origin: origin_by(step, it.stroke.is_tutors()) })

  // A Redo that takes away just one stroke is a removal, or a Clear that comes to the same.
  gone = seen.missing_from(next).map(it => it.number)
  is_removal = step is :removal | :redo and gone.size == 1
  @sheets[specimen] = Sheet {
    saved: sheet.saved,
    shown: next,
    arrivals: sheet.arrivals + arrived,
    removed: if is_removal { sheet.removed + gone } else { sheet.removed },
    unused: max(sheet.unused, next.strokes.map(it => it.number + 1).max() else 0),
  }

  true
}

// Takes in what storage has now, and gives none unless that's news. If it is, its locks take the
// place of hers, and this gives what was in the way of the strokes that they've stopped.
pub fn Notebook.take_in(
  edit self,
  shape: Shape,
  specimen: Specimen,
  newest: Work,
) -> List<Obstacle>? {
  spec was = (old self).sheet(specimen)
  claim (result is none) == (newest == was.saved.work())
  claim if result is none {
    identical(self, old self)
  } else {
    @shown(specimen).locks == newest.locks
  }

  claim @sheet(specimen).saved.work() == newest and differs_only_on(self, old self, specimen)
  claim if result is some(obstacles)
      and was.merged_with(shape, @sheet(specimen).saved) returns merged {
    @shown(specimen).strokes == merged.strokes and obstacles == merged.obstacles
  }

  // If the save then fails, her strokes are as safe from the next change.
  claim every it in was.shown.strokes {
    if was.fate_of(it) != :as_stored { @sheet(specimen).fate_of(it) == was.fate_of(it) }
  }

  sheet = @sheet(specimen)
  if newest == sheet.saved.work() { return none }
  theirs = sheet.saved.followed_by(newest, sheet.unused)
  merged = sheet.merged_with(shape, theirs)
  @sheets[specimen] = Sheet {
    saved: theirs,
    shown: Version { ..theirs, strokes: merged.strokes },
    arrivals: sheet.arrivals,
    unused: sheet.unused + newest.strokes.size,
  }

  merged.obstacles
}

// Ends a try at saving. If it succeeded, `written` is the sheet as it was when the write began.
pub fn Notebook.settle(edit self, specimen: Specimen, written: Sheet?) {
  require if written is some(earlier) { earlier.unused <= @sheet(specimen).unused }
  spec was = (old self).sheet(specimen)
  claim @shown(specimen) == was.shown and @sheet(specimen).saved == (written?.shown else was.saved)
  claim differs_only_on(self, old self, specimen)

  // A failure changes no stroke's fate, except that one of hers that's redone is carried from now
  // on.
  claim if written is none {
    every it: Numbered {
      @sheet(specimen).fate_of(it)
        == if was.fate_of(it) == :dropped_redo { Fate.carried } else { was.fate_of(it) }
    }
  }

  // After a success, any stroke that storage lacks could only come back as one that's restored.
  claim if written == was {
    every it: Numbered { @sheet(specimen).fate_of(it) is :as_stored | :restored }
  }

  sheet = @sheet(specimen)
  saved = written?.shown else sheet.saved
  @sheets[specimen] = Sheet {
    ..sheet,
    saved,
    arrivals: sheet.arrivals[(written?.arrivals.size else 0)..].map(it => if it.origin == :redone {
      Arrival { ..it, origin: :painted }
    } else {
      it
    }),
    removed: sheet.removed.filter(number => saved.has(number) and not sheet.shown.has(number)),
  }
}
