import ./growth { grow }
import ./slices { Point, Slice }

const row = Shape { width: 6, depth: 1, height: 1 }

fn dab(label: Label, column: Int) -> Stroke {
  Stroke {
    label,
    slice: Slice { plane: :top, index: 0 },
    size: 1,
    path: [Point { column, row: 0 }],
  }
}

fn grown(work: Work) -> Growth { grow(row, [9; 6], work.painted(row), Locks(row, work.locks)) }

test "a bone is locked once, and only from labels that are up to date" {
  free = Work { strokes: [dab(:bone_1, 0), dab(:bone_2, 5)] }
  locked = free.with_lock(:bone_1, grown(free)) else panic("it has cells")
  expect locked.locks == [Lock { bone: :bone_1, runs: [(0, 3)] }] and locked.is_sound(row)
  expect locked.without_lock(:bone_1) == free

  expect locked.with_lock(:bone_1, grown(locked)) is none
  expect locked.with_lock(:bone_2, grown(free)) is none
  expect free.with_strokes([dab(:rock, 1)]).with_lock(:bone_1, grown(free)) is none
}
