const row = Shape { width: 6, depth: 1, height: 1 }

// A dot is no label, r is rock, and a digit is that bone.
fn cells(picture: Str) -> List<Label> {
  picture.bytes.map(symbol => match symbol {
    '.' => Label.unlabeled
    'r' => Label.rock
    else => labels.bones[symbol - '1']
  })
}

expect Lock.of(:bone_1, cells("11r2.1")) == Lock { bone: :bone_1, runs: [(0, 2), (5, 6)] }

test "only a bone that has cells can be locked" {
  for label in [Label.rock, :unlabeled, :bone_3] { expect Lock.of(label, cells("11r2.1")) is none }
}

test "locks have just the cells that their bones had" (grown: [Label; 6], chosen: Set<Label>) {
  made = Label.all.filter(label => chosen.has(label)).filter_map(label => Lock.of(label, grown))
  expect Locks(row, made).cells
    == grown.map(label => if label.is_bone() and chosen.has(label) { label } else { :unlabeled })
}

test "damaged locks are refused" {
  sound = Lock { bone: :bone_1, runs: [(1, 3)] }
  expect Locks.of(row, [sound, Lock { bone: :bone_2, runs: [(3, 6)] }])?.cells == cells(".11222")
  for damaged in [
    Lock { bone: :bone_1, runs: [(3, 6)] },
    Lock { bone: :rock, runs: [(3, 6)] },
    Lock { bone: :unlabeled, runs: [(3, 6)] },
    Lock { bone: :bone_2, runs: [(2, 6)] },
    Lock { bone: :bone_2, runs: [(3, 7)] },
    Lock { bone: :bone_2, runs: [(6, 3)] },
    Lock { bone: :bone_2, runs: [] },
  ] {
    expect Locks.of(row, [sound, damaged]) is none
  }
}

test "a lock fits paint that's all inside it, with no other paint there" {
  locked = Locks(row, [Lock { bone: :bone_1, runs: [(1, 3)] }])
  expect locked.fit(cells("r1.2.."))
  expect not locked.fit(cells("r1r2..")) and not locked.fit(cells("r1.1.."))
}
