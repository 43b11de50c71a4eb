import ./locks { Lock }
import ./sketches { drag, grown, row }

fn remove(work: Work, column: Int) -> Removal {
  Removal.at(row, work, Spot { x: column, y: 0, z: 0 })
}

test "the last stroke on a cell goes, unless it's the eraser's or it skipped the cell" {
  (bone, eraser) = (drag(:bone_1, 0, 3), drag(:unlabeled, 3, 3))
  rock = Stroke { ..drag(:rock, 1, 4), skipped: Set.of([2]) }
  work = Work { strokes: [bone, rock, eraser] }
  for column in [0, 2] {
    expect remove(work, column) == :made(bone, Work { strokes: [rock, eraser] })
  }

  for column in [1, 4] {
    expect remove(work, column) == :made(rock, Work { strokes: [bone, eraser] })
  }

  for column in [-1, 3, 5, 6] { expect remove(work, column) == :no_paint }
  expect remove(Work {}, 0) == :no_paint
}

test "of two strokes that are just alike, only the later goes" {
  (twin, between) = (drag(:rock, 0, 1), drag(:bone_1, 1, 2))
  expect remove(Work { strokes: [twin, between, twin] }, 0)
    == :made(twin, Work { strokes: [twin, between] })
}

// Bone 2 is locked in two pieces, which are columns 0 to 2 and column 5.
fn with_lock(strokes: [Stroke]) -> Work {
  Work {
    strokes: [drag(:bone_2, 5, 5)] + strokes,
    locks: [Lock { bone: :bone_2, runs: [(0, 3), (5, 6)] }],
  }
}

test "a stroke stays if a locked bone needs it" {
  (strokes, column) = each<(List<Stroke>, Int)>(
    // A piece would have no paint.
    ([drag(:bone_2, 0, 0)], 0),
    ([drag(:bone_2, 0, 0), drag(:bone_2, 1, 1)], 5),
    // Rock would show inside the bone.
    ([drag(:rock, 2, 3), drag(:bone_2, 0, 0), drag(:bone_2, 2, 2)], 2),
    // The bone's paint would show outside it.
    ([drag(:bone_2, 2, 3), drag(:rock, 3, 4)], 4),
  )
  expect with_lock(strokes).is_sound(row)
  expect remove(with_lock(strokes), column) == :stopped(:bone_2)
  expect remove(with_lock(strokes).without_lock(:bone_2), column) is :made(_, _)
}

test "a stroke that a locked bone can do without goes, even if it's the bone's own" {
  (rock, one, other) = (drag(:rock, 2, 3), drag(:bone_2, 0, 0), drag(:bone_2, 2, 2))
  expect remove(with_lock([rock, one, other]), 0) == :made(one, with_lock([rock, other]))
  expect remove(with_lock([rock, one, other]), 3) == :made(rock, with_lock([one, other]))
}

type Column = Int where 0 <= it < 6
type Brush = rock | bone_1 | bone_2 | unlabeled
type Deed = stroke(Brush, Column, Column) | toggle_lock(Bool) | remove(Column)

// The rules that must always hold, on a block that's one row. A region is then a run of one label.
fn keeps_the_rules(work: Work) -> Bool {
  if not work.is_sound(row) { return false }
  painted = work.painted(row)
  cells = grown(work).growth.labels
  var from = 0
  for to in 1..=6 {
    if cells.get(to) == cells[from] { continue }
    if not painted[from..to].has(cells[from]) { return false }
    from = to
  }

  true
}

test "through any strokes and locks, a removal is refused just when it would break a rule" (
  deeds: List<Deed>,
) {
  var work = Work { strokes: [drag(:bone_1, 0, 3), drag(:rock, 2, 5), drag(:bone_2, 4, 5)] }
  for deed in deeds {
    locked = Locks(row, work.locks)
    match deed {
      :stroke(brush, from, to) => {
        label = Label.from_name(brush.name) else panic("a brush is named for its label")
        work = work.with_strokes(locked.admit_all(row, [drag(label, from, to)]))
      }
      :toggle_lock(is_first) => {
        bone: Label = if is_first { :bone_1 } else { :bone_2 }
        work = work.with_lock(bone, grown(work).growth) else work.without_lock(bone)
      }
      :remove(column) => {
        removal = remove(work, column)
        expect (removal == :no_paint) == (work.painted(row)[column] == :unlabeled)
        if removal == :no_paint { continue }
        var rest = copy work, at = work.strokes.size - 1
        while not work.strokes[at].mark(row).cells.has(column) { at -= 1 }
        stroke = rest.strokes.remove(at)
        if keeps_the_rules(rest) {
          expect removal == :made(stroke, rest)
          work = rest
        } else {
          expect removal is :stopped(_)
        }
      }
    }

    expect keeps_the_rules(work)
  }
}
