import ./tiny_blocks { Cell, Past }

const row = Shape { width: 7, depth: 1, height: 1 }

fn race_from_the_ends(shades: [u8], reach: Size? = none) -> List<Int> {
  var painted = List.filled(7, Label.unlabeled)
  (painted[0], painted[6]) = (:bone_1, :rock)
  grow(row, shades, painted, Locks(row, []), reach: reach).labels.map(label => Int(label))
}

test "labels meet at a change in brightness, and not halfway" {
  expect race_from_the_ends([130, 130, 130, 130, 130, 130, 120]) == [2, 2, 2, 2, 2, 2, 1]
  expect race_from_the_ends([130, 130, 120, 120, 120, 120, 120]) == [2, 2, 1, 1, 1, 1, 1]
}

test "a dead heat goes to the label that's listed first" {
  expect race_from_the_ends([9; 7]) == [2, 2, 2, 1, 1, 1, 1]
}

test "a short reach leaves cells unlabeled" {
  expect race_from_the_ends([9; 7], reach: 1) == [2, 2, 0, 0, 0, 1, 1]
  expect race_from_the_ends([9; 7], reach: 0) == [2, 0, 0, 0, 0, 0, 1]
}

fn expect_the_plain_winners(
  shape: Shape,
  shades: [u8],
  painted: List<Label>,
  locked: Locks,
  reach: Size?,
) {
  growth = grow(shape, shades, painted, locked, reach: reach)
  runners = Label.all[1..].map(
    label => (label, tiny_blocks.solo_times(shape, shades, painted, locked.cells, label))
  )
  limit = reach.map(limit => Int(limit)) else tiny_blocks.too_late - 1
  for cell in 0..shape.cell_count() {
    (winner, times) = runners.min_by(runner => runner.1[cell]) else panic("there are labels")
    if times[cell] <= limit {
      expect growth.labels[cell] == winner and growth.arrivals[cell] == times[cell]
    } else {
      expect growth.labels[cell] == :unlabeled
    }
  }
}

test "each cell goes to the label that could get there first" (seed: u16, past: Past, reach: u8?) {
  for shape in tiny_blocks.shapes {
    shades = tiny_blocks.shades_from(shape, seed)
    (painted, made) = past.on(shape, shades)
    for locked in [Locks(shape, []), Locks(shape, made)] {
      expect_the_plain_winners(shape, shades, painted, locked, reach.map(limit => Size(limit)))
    }
  }
}

test "holding a race back is the same as stopping it early" (
  seed: u16,
  past: Past,
  last_reached: Cell,
) {
  for shape in tiny_blocks.shapes {
    shades = tiny_blocks.shades_from(shape, seed)
    (painted, made) = past.on(shape, shades)
    whole = grow(shape, shades, painted, Locks(shape, made))
    reach = whole.arrivals[last_reached % whole.arrivals.size]
    (held, stopped) =
      (whole.held_back(reach), grow(shape, shades, painted, whole.locks, reach: reach))
    expect held.labels == stopped.labels and held.arrivals == stopped.arrivals
  }
}
