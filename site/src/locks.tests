import ./sketches { cells, drag, row }

expect Lock.of(:bone_1, cells("11r2.1")) == Lock { bone: :bone_1, runs: [(0, 2), (5, 6)] }

test "only a bone that has cells can be locked" {
  for label in [Label.rock, :unlabeled, :bone_3] { expect Lock.of(label, cells("11r2.1")) is none }
}

test "locks have just the cells that their bones had" (grown: [Label; 6], chosen: Set<Label>) {
  made = Label.all.filter(label => chosen.has(label)).filter_map(label => Lock.of(label, grown))
  expect Locks(row, made).cells
    == grown.map(label => if label.is_bone() and chosen.has(label) { label } else { :unlabeled })
}

test "damaged locks are refused" {
  sound = Lock { bone: :bone_1, runs: [(1, 3)] }
  expect Locks.of(row, [sound, Lock { bone: :bone_2, runs: [(3, 6)] }])?.cells == cells(".11222")
  for damaged in [
    Lock { bone: :bone_1, runs: [(3, 6)] },
    Lock { bone: :rock, runs: [(3, 6)] },
    Lock { bone: :unlabeled, runs: [(3, 6)] },
    Lock { bone: :bone_2, runs: [(2, 6)] },
    Lock { bone: :bone_2, runs: [(3, 7)] },
    Lock { bone: :bone_2, runs: [(6, 3)] },
    Lock { bone: :bone_2, runs: [] },
  ] {
    expect Locks.of(row, [sound, damaged]) is none
  }
}

test "a lock fits paint that's all inside it, with no other paint there" {
  locked = Locks(row, [Lock { bone: :bone_1, runs: [(1, 3)] }])
  expect locked.fit(cells("r1.2.."))
  expect not locked.fit(cells("r1r2..")) and not locked.fit(cells("r1.1.."))
}

test "one cell's paint can spoil the lock that it's in, and its own bone's" {
  expect two_locks().spoiled_by(cells("r3.21.")).is_empty()
  expect two_locks().spoiled_by(cells(".r....")) == Set.of([Label.bone_3])
  expect two_locks().spoiled_by(cells(".1....")) == Set.of([Label.bone_1, :bone_3])
}

fn two_locks() -> Locks {
  Locks(row, [Lock { bone: :bone_3, runs: [(1, 3)] }, Lock { bone: :bone_1, runs: [(4, 5)] }])
}

test "the brush and the eraser skip locked cells, and she's told whose" {
  stroke = drag(each(Label.rock, :unlabeled, :bone_2), 0, 5)
  admitted = two_locks().admit(row, stroke)
  rest = admitted.rest else panic("some cells are free")
  expect Set.of(rest.mark(row).cells) == Set.of([0, 3, 5]) and rest.label == stroke.label
  expect admitted.obstacle?.notice() == "Bone 1 and Bone 3 are locked, so those cells were skipped."

  // It still skips those when it meets other locks.
  again = Locks(row, [Lock { bone: :bone_4, runs: [(3, 4)] }]).admit(row, rest).rest
  expect again.map(it => Set.of(it.mark(row).cells)) == Set.of([0, 5])
}

test "a stroke is lost only if it's all on locked cells, or is a locked bone's" {
  expect two_locks().admit(row, drag(:rock, 1, 2)).rest is none
  expect two_locks().admit(row, drag(:bone_1, 0, 0)).rest is none
  expect two_locks().admit(row, drag(:bone_1, 0, 2)).obstacle?.notice()
    == "Bone 1 is locked, so its brush paints nothing."
  for clear in [drag(:rock, 0, 0), drag(:rock, 8, 9)] {
    expect two_locks().admit(row, clear) == Admission { rest: clear, obstacle: none }
  }
}
