import ./sketches { dab, grown, row }

test "a bone is locked once, and only from labels that are up to date" {
  free = Work { strokes: [dab(:bone_1, 0), dab(:bone_2, 5)] }
  locked = free.with_lock(:bone_1, grown(free).growth) else panic("it has cells")
  expect locked.locks == [Lock { bone: :bone_1, runs: [(0, 3)] }] and locked.is_sound(row)
  expect locked.without_lock(:bone_1) == free

  expect locked.with_lock(:bone_1, grown(locked).growth) is none
  expect locked.with_lock(:bone_2, grown(free).growth) is none
  expect free.with_strokes([dab(:rock, 1)]).with_lock(:bone_1, grown(free).growth) is none
}
