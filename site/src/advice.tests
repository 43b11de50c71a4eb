const shape = Shape { width: 4, depth: 3, height: 5 }

// Every cell is rock, and bone 2 or 1 nearly won the ones that are listed.
fn advice_for(by_second: [(Int, Int, Int)], by_first: [(Int, Int, Int)] = []) -> Advice? {
  labels = List.filled(60, Label.rock)
  var rivals = List.filled(60, Label.unlabeled)
  for (x, y, z) in by_second { rivals[shape.cell_at(Spot { x, y, z })] = :bone_2 }
  for (x, y, z) in by_first { rivals[shape.cell_at(Spot { x, y, z })] = :bone_1 }
  advise(shape, Doubts.of(shape, doubtful_spots(shape, labels, rivals)), labels, rivals)
}

test "it points at the main dispute on the slice with the most near ties" {
  expect advice_for([(3, 0, 0), (3, 1, 1), (3, 2, 2), (0, 0, 0)], by_first: [(3, 0, 4)]) == Advice {
    slice: Slice { plane: :side, index: 3 },
    doubtful: 4,
    dispute: :between(:rock, :bone_2),
    spot: Spot { x: 3, y: 1, z: 1 },
  }
}

test "with no doubt there's no advice" { expect advice_for([]) is none }

test "an empty block is begun in the middle of its largest face" {
  blank = List.filled(60, Label.unlabeled)
  advice = advise(shape, Doubts.of(shape, doubtful_spots(shape, blank, blank)), blank, blank)
  expect advice?.slice == Slice { plane: :front, index: 1 } and advice?.dispute == Dispute.unreached
}

test "among equally doubtful slices, it picks the one nearest the middle" {
  expect advice_for([(0, 0, 0), (1, 1, 3), (2, 2, 4)])?.slice == Slice { plane: :top, index: 3 }
}

test "the reason that's given is the commonest one on the slice" (
  winners: [Label; 60],
  rivals: [Label; 60],
) {
  doubts = Doubts.of(shape, doubtful_spots(shape, winners, rivals))
  advice = advise(shape, doubts, winners, rivals) else return
  cells = advice.slice.cells(shape)
  unreached = cells.count(cell => winners[cell] == :unlabeled)
  var counts: List<(Dispute, Int)> = [(:unreached, unreached)]
  for at, one in Label.all[1..] {
    for other in Label.all[1 + at..] {
      pairs = [(one, other), (other, one)]
      counts.push(
        (:between(one, other), cells.count(cell => pairs.has((winners[cell], rivals[cell]))))
      )
    }
  }

  most = counts.map(entry => entry.1).max() else panic("there are disputes")
  expect counts.has((advice.dispute, most))
  expect advice.doubtful == counts.sum(entry => entry.1)
}
