const shape = Shape { width: 4, depth: 3, height: 5 }

// Every cell is rock, and bone 2 or 1 nearly won the ones that are listed.
fn advice_for(by_second: [(Int, Int, Int)], by_first: [(Int, Int, Int)] = []) -> Advice? {
  labels = List.filled(60, Label.rock)
  var rivals = List.filled(60, Label.unlabeled)
  for (x, y, z) in by_second { rivals[shape.cell_at(Spot { x, y, z })] = :bone_2 }
  for (x, y, z) in by_first { rivals[shape.cell_at(Spot { x, y, z })] = :bone_1 }
  advise(shape, Doubts.of(shape, doubtful_spots(shape, labels, rivals)), labels, rivals)
}

test "it points at the main dispute on the slice with the most near ties" {
  expect advice_for([(3, 0, 0), (3, 1, 1), (3, 2, 2), (0, 0, 0)], by_first: [(3, 0, 4)]) == Advice {
    slice: Slice { plane: :side, index: 3 },
    doubtful: 4,
    dispute: :between(:rock, :bone_2),
    spot: Spot { x: 3, y: 1, z: 1 },
  }
}

test "with no doubt there's no advice" { expect advice_for([]) is none }

test "an empty block is begun in the middle of its largest face" {
  blank = List.filled(60, Label.unlabeled)
  advice = advise(shape, Doubts.of(shape, doubtful_spots(shape, blank, blank)), blank, blank)
  expect advice?.slice == Slice { plane: :front, index: 1 } and advice?.dispute == Dispute.unreached
}
