// Generated sessions in two tabs, on one row of cells.
import random { Rng }
import extra/undo { History }
import ./block { Spot }
import ./fake_keeper { change }
import ./journal { Step }
import ./labels { Label }
import ./locks { Locks }
import ./notebook { Notebook }
import ./removal { Removal }
import ./report
import ./sketches { drag, grown, row }
import ./slices { Slice }
import ./strokes { Stroke }
import ./tutor
import ./versions { Version }
import ./work { Work }

type Deed =
  | paint(Stroke)
  | teach(List<Stroke>)
  | remove(Int)
  | toggle_lock(Label, Size?)
  | undo
  | redo
  | clear

data Tab { notebook: Notebook = Notebook(), history: History<Version> = History<Version>.new() }

fn Tab.work(self) -> Work { @notebook.shown(1).work() }

fn Tab.act(edit self, deed: Deed) {
  seen = copy @notebook.shown(1)
  var next = copy seen
  match deed {
    :paint(stroke) => if Locks(row, seen.locks).admit(row, stroke).rest is some(rest) {
      @history.record(@notebook.add(1, rest))
    }
    :teach(lesson) => @change_to(@work().with_strokes(lesson), :other)
    :remove(column) => if Removal.at(row, @work(), Spot { x: column, y: 0, z: 0 })
        is :made(_, rest) {
      @change_to(rest, :removal)
    }
    :toggle_lock(bone, reach) => {
      locked = @work().with_lock(bone, grown(@work(), reach: reach).growth)
      @change_to(locked else @work().without_lock(bone), :other)
    }
    :undo => if @history.undo(edit next) { expect @notebook.replace(1, seen, next, :undo) }
    :redo => if @history.redo(edit next) { expect @notebook.replace(1, seen, next, :redo) }
    :clear => @change_to(Work {}, :other)
  }
}

fn Tab.change_to(edit self, next: Work, step: Step) {
  if next == @work() { return }
  @history.record(@notebook.shown(1))
  change(edit @notebook, 1, next, step)
}

// How many removals she's told were dropped, and whether she's told of a lesson or of a lock.
data Told { removals: Size = 0, of_lesson: Bool = false, of_lock: Bool = false }

fn Tab.exchange(edit self, edit stored: Work, has_room: Bool) -> Told {
  merge = fake_keeper.exchange(edit @notebook, row, 1, edit stored, has_room) else return Told {}
  @history.clear()
  Told {
    removals: merge.dropped_removals.size,
    of_lesson: merge.is_lesson_dropped,
    of_lock: not merge.obstacles.is_empty(),
  }
}

// A tag is a skipped cell that's off the row, so it tells strokes apart and changes no paint.
const first_tag = 1000

fn tagged(stroke: Stroke, tag: Int) -> Stroke {
  Stroke { ..stroke, skipped: Set.of([Size(first_tag + tag)]) }
}

fn tag_of(stroke: Stroke) -> Int {
  (stroke.skipped.keys().max() else panic("it's tagged")) - first_tag
}

fn tags_in(work: Work) -> List<Int> { work.strokes.map(tag_of) }

// There are only four different dabs, so most are like an earlier one.
fn any_dab(edit rng: Rng) -> Stroke {
  column = rng.below(2)
  drag(if rng.chance(0.5) { :rock } else { :bone_1 }, column, column)
}

// Her last steps have no room, and then another tab paints. Gives the strokes that end up saved,
// and how many removals she's told of.
fn dabbing_session(seed: Int, has_tags: Bool) -> (List<Stroke>, Size) {
  var rng = random.new(seed), tab = Tab {}, stored = Work {}
  (saved_steps, unsaved_steps) = (rng.below(8), rng.below(8))
  for step in 0..saved_steps + unsaved_steps {
    dab = any_dab(edit rng)
    paint = Deed.paint(if has_tags { tagged(dab, step) } else { dab })
    remove = Deed.remove(rng.below(2))
    deeds = [paint, paint, paint, paint, remove, remove, remove, :undo, :undo, :redo, :clear]
    tab.act(deeds[rng.below(deeds.size)])
    _ = tab.exchange(edit stored, step < saved_steps)
  }

  stored.strokes.push(any_dab(edit rng))
  dropped = tab.exchange(edit stored, true).removals
  (stored.strokes.map(stroke => Stroke { ..stroke, skipped: Set() }), dropped)
}

test "a stroke fares the same, whether or not another is just like it" (seed: u16) {
  for session in 0..20 {
    own_seed = Int(seed) * 20 + session
    expect dabbing_session(own_seed, false) == dabbing_session(own_seed, true)
  }
}

// The test's own record of how a tab's strokes came to be unsaved, by their tags. One that was made
// since the last save is still new after Undo has brought it back.
data Unsaved {
  painted: List<Int> = [],
  taught: List<Int> = [],
  brought_back: List<Int> = [],
  redone: List<Int> = [],
}

fn Unsaved.is_brought_back(self, tag: Int) -> Bool {
  @brought_back.has(tag) and not @taught.has(tag)
}

// A tab that showed `hers` has found `theirs` in storage.
data Meeting { hers: Work, unsaved: Unsaved, theirs: Work, merged: Work, told: Told }

data Session { meetings: List<Meeting> = [], tutors_tags: Set<Int> = Set() }

fn any_deed(edit rng: Rng, work: Work, turn: Int) -> Deed {
  match rng.below(24) {
    0..=4 => {
      label = [Label.rock, :rock, :bone_1, :bone_1, :bone_2, :unlabeled][rng.below(6)]
      from = rng.below(6)
      :paint(tagged(drag(label, from, min(from + rng.below(3), 5)), turn * 10))
    }
    5 | 6 => {
      truth = [Label.bone_1, :bone_1, :rock, :rock, :bone_2, :bone_2]
      lesson = tutor.lesson(truth, grown(work, reach: 0), Slice { plane: :top, index: 0 })
      :teach(List.filled_by(lesson.size, i => tagged(lesson[i], turn * 10 + i)))
    }
    7..=11 => :remove(rng.below(6))
    12..=16 => :undo
    17 | 18 => :redo
    19..=22 => :toggle_lock(labels.bones[rng.below(2)], [some(Size(0)), none][rng.below(2)])
    else => :clear
  }
}

// Two tabs take turns of a few steps each. A save often has no room, or is put off.
fn play(seed: Int) -> Session {
  var rng = random.new(seed), session = Session {}, stored = Work {}, who = 0, deed = Deed.undo
  var tabs = [Tab {}, Tab {}], last_seen = [Work {}, Work {}], records = [Unsaved {}, Unsaved {}]
  for turn in 0..60 {
    if rng.chance(0.2) { who = 1 - who }
    edit unsaved = records[who]
    before = tabs[who].work()
    deed = if deed is :remove(_) and rng.chance(0.5) {
      :undo
    } else {
      any_deed(edit rng, before, turn)
    }

    tabs[who].act(deed)
    hers = tabs[who].work()
    for tag in tags_in(hers) {
      if tags_in(before).has(tag) or tags_in(last_seen[who]).has(tag) { continue }
      if deed is :teach(_) { session.tutors_tags.add(tag) }
      match deed {
        :paint(_) => unsaved.painted.push(tag)
        :undo => if not (unsaved.painted + unsaved.redone).has(tag) {
          unsaved.brought_back.push(tag)
        }
        _ if session.tutors_tags.has(tag) => unsaved.taught.push(tag)
        else => unsaved.redone.push(tag)
      }
    }

    if rng.chance(0.1) { continue }
    (theirs, has_room) = (copy stored, rng.chance(0.6))
    told = tabs[who].exchange(edit stored, has_room)
    if theirs != last_seen[who] {
      session.meetings.push(Meeting { hers, unsaved, theirs, merged: tabs[who].work(), told })
    }

    last_seen[who] = stored
    if tabs[who].work() == stored { unsaved = Unsaved {} }
  }

  session
}

fn sessions(seed: u16) -> List<Session> { List.filled_by(20, i => play(Int(seed) * 20 + i)) }

fn meetings(seed: u16) -> List<Meeting> { sessions(seed).flat_map(session => session.meetings) }

test "the tutor never replaces hand paint, whichever tab made it" (seed: u16) {
  for session in sessions(seed) {
    for meeting in session.meetings {
      var by_hand = [Label.unlabeled; 6]
      for stroke in meeting.merged.strokes {
        for cell in stroke.mark(row).cells {
          if session.tutors_tags.has(tag_of(stroke)) {
            expect by_hand[cell] == :unlabeled
          } else {
            by_hand[cell] = stroke.label
          }
        }
      }
    }
  }
}

test "another tab's change drops every lesson that isn't saved, and she's told" (seed: u16) {
  for meeting in meetings(seed) {
    expect not tags_in(meeting.merged).any(tag => meeting.unsaved.taught.has(tag))
    expect meeting.told.of_lesson
      == tags_in(meeting.hers).any(tag => meeting.unsaved.taught.has(tag))
  }
}

// Their work, with each stroke that Undo brought back put whole after those that it followed.
fn with_all_brought_back(meeting: Meeting) -> Work {
  var all = copy meeting.theirs, at = 0
  for stroke in meeting.hers.strokes {
    if meeting.unsaved.is_brought_back(tag_of(stroke)) {
      all.strokes.insert(at, stroke)
      at += 1
    } else if tags_in(all).find(tag_of(stroke)) is some(found) {
      at = found + 1
    }
  }

  all
}

fn has_paint_under_a_lesson(work: Work) -> Bool {
  for at, stroke in work.strokes {
    beneath = Work { strokes: work.strokes[..at] }.painted(row)
    if stroke.is_tutors() and stroke.mark(row).cells.any(cell => beneath[cell] != :unlabeled) {
      return true
    }
  }

  false
}

test "what Undo brought back comes back whole and in its place, unless that spoils a lock" (
  seed: u16,
) {
  for meeting in meetings(seed) {
    whole = with_all_brought_back(meeting)
    if whole.is_sound(row) and not has_paint_under_a_lesson(whole) {
      expect meeting.merged.strokes.size >= whole.strokes.size
      expect meeting.merged.strokes[..whole.strokes.size] == whole.strokes
    }

    // Whatever is left of them is in that order too.
    (order, merged) = (tags_in(whole), tags_in(meeting.merged))
    expect merged.filter(tag => order.has(tag)) == order.filter(tag => merged.has(tag))
  }
}

test "she loses nothing that she painted or brought back, unless she's told of a lock" (seed: u16) {
  for meeting in meetings(seed) {
    own = meeting.hers.strokes.filter(
      stroke => meeting.unsaved.painted.has(tag_of(stroke))
        or meeting.unsaved.is_brought_back(tag_of(stroke))
    )
    if meeting.told.of_lock {
      expect not meeting.theirs.locks.is_empty()
    } else {
      // A stroke of the tutor's is kept too, but may have to give way to paint.
      expect own.all(stroke => tags_in(meeting.merged).has(tag_of(stroke)))
      expect own.all(stroke => stroke.is_tutors() or meeting.merged.strokes.has(stroke))
    }
  }
}

test "no merge spoils a lock, or leaves a piece of a locked bone without paint" (seed: u16) {
  for meeting in meetings(seed) {
    expect meeting.merged.locks == meeting.theirs.locks and meeting.merged.is_sound(row)
    (locked, painted) = (Locks(row, meeting.merged.locks), meeting.merged.painted(row))
    expect locked.bones.all(
      bone => report.has_paint_in_each_piece(row, locked.cells, painted, bone)
    )
  }
}
