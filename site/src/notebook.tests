import ./fake_keeper { change }
import ./locks { Lock, Locks }
import ./scan { shape }
import ./sketches { drag, tutors_drag }

type Deed = paint | undo | clear | remove(u8) | save | fail_to_save | fail_to_read
data Turn { is_first_tab: Bool, is_first_specimen: Bool, deed: Deed }

fn dab(number: Int) -> Stroke { sketches.dab(:rock, number, size: 3) }

fn dabs(numbers: [Int]) -> Work { Work { strokes: numbers.map(dab) } }

fn exchange(edit tab: Notebook, specimen: Specimen, edit stored: Work, has_room: Bool) {
  _ = fake_keeper.exchange(edit tab, shape, specimen, edit stored, has_room)
}

test "a stroke ends up saved once, on its specimen, unless someone saw it and took it back" (
  steps: List<Turn>,
) {
  var tabs = [Notebook(), Notebook()], stored = [Work {}, Work {}]
  var made: [List<Stroke>; 2] = [[], []], taken_back = List<Stroke>()
  for number, step in steps {
    (who, at) = (Int(step.is_first_tab), Int(step.is_first_specimen))
    seen = tabs[who].shown(at + 1).work()
    match step.deed {
      :paint => {
        _ = tabs[who].add(at + 1, dab(number))
        made[at].push(dab(number))
      }
      :undo | :clear => {
        left = if step.deed == :undo { max(seen.strokes.size - 1, 0) } else { 0 }
        change(edit tabs[who], at + 1, Work { strokes: seen.strokes[..left] }, :other)
        taken_back.extend(seen.strokes[left..])
      }
      :remove(choice) => if not seen.strokes.is_empty() {
        var rest = copy seen
        taken_back.push(rest.strokes.remove(Int(choice) % seen.strokes.size))
        change(edit tabs[who], at + 1, rest, :removal)
      }
      :save | :fail_to_save => exchange(edit tabs[who], at + 1, edit stored[at], step.deed == :save)
      :fail_to_read => tabs[who].settle(at + 1, none)
    }
  }

  for at in 0..2 {
    for edit tab in tabs { exchange(edit tab, at + 1, edit stored[at], true) }
    expect made[at].all(stroke => stored[at].strokes.has(stroke) or taken_back.has(stroke))
    expect stored[at].strokes.all(
      stroke => made[at].has(stroke) and stored[at].strokes.count(it => it == stroke) == 1
    )
  }

  expect tabs.all(tab => tab.unsaved().is_empty())
}

test "after a failed save, a redone dab goes after another tab's strokes, and an undone one doesn't" {
  var tab = Notebook(), stored = dabs([1])
  exchange(edit tab, 1, edit stored, false)
  for number in [2, 2] { _ = tab.add(1, dab(number)) }
  change(edit tab, 1, dabs([1, 2]), :undo)
  change(edit tab, 1, dabs([1, 2, 3]), :redo)
  exchange(edit tab, 1, edit stored, false)
  stored.strokes.push(dab(4))
  exchange(edit tab, 1, edit stored, true)
  expect stored == dabs([1, 4, 2, 3])
}

// What's stored once she has gone back to `hers`, painted some more dabs and failed to save,
// another tab has saved its own work, and she has tried again.
fn merge(saved: Work, hers: Work, theirs: Work, painted: [Int] = []) -> Work {
  var tab = Notebook(), stored = copy saved
  exchange(edit tab, 1, edit stored, true)
  change(edit tab, 1, hers, :undo)
  for number in painted { _ = tab.add(1, dab(number)) }
  exchange(edit tab, 1, edit stored, false)
  stored = theirs
  exchange(edit tab, 1, edit stored, true)
  stored
}

test "an unsaved removal gives way to another tab, and doubles none of the later strokes" {
  expect merge(dabs([1, 2, 3]), dabs([1, 3]), dabs([1, 2, 3, 4])) == dabs([1, 2, 3, 4])
  expect merge(dabs([1, 2, 3]), dabs([2, 3]), dabs([1, 2, 3, 4]), painted: [5])
    == dabs([1, 2, 3, 4, 5])

  // She has made the same stroke again, so it belongs on top.
  expect merge(dabs([1, 2]), dabs([2]), dabs([1, 2, 4]), painted: [1]) == dabs([1, 2, 4, 1])
}

test "a stroke that Undo brought back keeps its place when another tab gets in first" {
  expect merge(dabs([1, 3]), dabs([1, 2, 3]), dabs([1, 3, 4]), painted: [5])
    == dabs([1, 2, 3, 4, 5])
  expect merge(dabs([2, 4]), dabs([1, 2, 3, 4]), dabs([4, 5])) == dabs([1, 3, 4, 5])
  expect merge(dabs([1, 3]), dabs([1, 2, 3]), dabs([1, 3, 4]), painted: [2])
    == dabs([1, 2, 3, 4, 2])
}

// This has columns 10 to 19 of the two rows that a dab covers.
fn lock_under_dabs() -> Lock { Lock { bone: :bone_1, runs: [(10, 20), (96 + 10, 96 + 20)] } }

fn cell_counts(stored: Work) -> List<Size> {
  stored.strokes.map(stroke => Set.of(stroke.mark(shape).cells).size)
}

test "strokes that go after another tab's lock obey it, and one that's left with nothing goes" {
  var tab = Notebook(), stored = Work { locks: [lock_under_dabs()] }
  for number in [5, 15, 20] { _ = tab.add(1, dab(number)) }
  _ = tab.add(1, Stroke { ..dab(50), label: :bone_1 })
  exchange(edit tab, 1, edit stored, true)
  expect cell_counts(stored) == [6, 4] and stored.locks == [lock_under_dabs()]
}

test "her unsaved lock is dropped if another tab paints first, and what it spared stays spared" {
  var tab = Notebook(), stored = Work {}
  change(edit tab, 1, Work { locks: [lock_under_dabs()] }, :other)
  admitted = Locks(shape, [lock_under_dabs()]).admit(shape, dab(20))
  _ = tab.add(1, admitted.rest else panic("some is free"))
  exchange(edit tab, 1, edit stored, false)
  stored.strokes.push(dab(5))
  exchange(edit tab, 1, edit stored, true)
  expect cell_counts(stored) == [6, 4] and stored.locks == []
}

test "a stroke that Undo brought back obeys another tab's lock" {
  theirs = Work { ..dabs([40]), locks: [lock_under_dabs()] }
  expect cell_counts(merge(dabs([40]), dabs([15, 20, 40]), theirs)) == [4, 6]
}

test "it obeys only the lock that it would spoil, and not one under whose paint it's hidden" {
  rock = drag(:rock, 10, 40, size: 3)
  cover = drag(:bone_2, 38, 42)
  hers = Lock { bone: :bone_2, runs: [(38, 43)] }
  saved = Work { strokes: [cover], locks: [hers] }
  theirs = Work { ..saved, locks: [hers, lock_under_dabs()] }
  merged = merge(saved, Work { ..saved, strokes: [rock, cover] }, theirs)
  expect merged.is_sound(shape) and merged.strokes.size == 2
  expect merged.strokes[0].skipped.keys().map(cell => cell % 96).sorted()
    == List.filled_by(20, i => Size(10 + i / 2))
}

test "it keeps its place over a lesson that another tab has made skip a cell" {
  taught = tutors_drag(:bone_2, 10, 20, size: 3)
  trimmed = taught.skipping([15])
  (saved, hers) = (Work { strokes: [taught] }, Work { strokes: [taught, dab(50)] })
  expect merge(saved, hers, Work { strokes: [trimmed, dab(60)] }).strokes
    == [trimmed, dab(50), dab(60)]
}

test "what Undo or Redo does while a save is under way is judged from that save" {
  taught = Work { strokes: [dab(1), tutors_drag(:bone_2, 10, 20, size: 3)] }
  (unsaved, taken_away, step, expected) = each(
    (dabs([1, 2]), Step.removal, Step.undo, dabs([1, 2, 3])),
    (taught, Step.undo, Step.redo, dabs([1, 3])),
  )
  var tab = Notebook()
  for stroke in unsaved.strokes {
    if stroke.is_tutors() { change(edit tab, 1, unsaved, :other) } else { _ = tab.add(1, stroke) }
  }

  whole = copy tab.shown(1)
  change(edit tab, 1, dabs([1]), taken_away)
  writing = copy tab.sheet(1)
  expect tab.replace(1, writing.shown, whole, step)
  tab.settle(1, writing)
  var stored = dabs([1, 3])
  exchange(edit tab, 1, edit stored, true)
  expect stored == expected
}
