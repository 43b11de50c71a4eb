import ./tiny_blocks { Cell }

const row = Shape { width: 7, depth: 1, height: 1 }

fn race_from_the_ends(shades: [u8], reach: Size? = none) -> List<Int> {
  var painted = List.filled(7, Label.unlabeled)
  (painted[0], painted[6]) = (:bone_1, :rock)
  grow(row, shades, painted, reach: reach).labels.map(label => Int(label))
}

test "labels meet at a change in brightness, and not halfway" {
  expect race_from_the_ends([130, 130, 130, 130, 130, 130, 120]) == [2, 2, 2, 2, 2, 2, 1]
  expect race_from_the_ends([130, 130, 120, 120, 120, 120, 120]) == [2, 2, 1, 1, 1, 1, 1]
}

test "a dead heat goes to the label that's listed first" {
  expect race_from_the_ends([9; 7]) == [2, 2, 2, 1, 1, 1, 1]
}

test "a short reach leaves cells unlabeled" {
  expect race_from_the_ends([9; 7], reach: 1) == [2, 2, 0, 0, 0, 1, 1]
  expect race_from_the_ends([9; 7], reach: 0) == [2, 0, 0, 0, 0, 0, 1]
}

test "each cell goes to the label that could get there first" (
  seed: u16,
  dabs: List<(Cell, Label)>,
  reach: u8?,
) {
  for shape in tiny_blocks.shapes {
    shades = tiny_blocks.shades_from(shape, seed)
    painted = tiny_blocks.painted_from(shape, dabs)
    growth = grow(shape, shades, painted, reach: reach.map(limit => Size(limit)))
    runners =
      Label.all[1..].map(label => (label, tiny_blocks.solo_times(shape, shades, painted, label)))
    limit = reach.map(limit => Int(limit)) else tiny_blocks.too_late - 1
    for cell in 0..shape.cell_count() {
      (winner, times) = runners.min_by(runner => runner.1[cell]) else panic("there are labels")
      if times[cell] <= limit {
        expect growth.labels[cell] == winner and growth.arrivals[cell] == times[cell]
      } else {
        expect growth.labels[cell] == :unlabeled
      }
    }
  }
}

test "holding a race back is the same as stopping it early" (
  seed: u16,
  dabs: List<(Cell, Label)>,
  last_reached: Cell,
) {
  for shape in tiny_blocks.shapes {
    shades = tiny_blocks.shades_from(shape, seed)
    whole = grow(shape, shades, tiny_blocks.painted_from(shape, dabs))
    reach = whole.arrivals[last_reached % whole.arrivals.size]
    (held, stopped) = (whole.held_back(reach), grow(shape, shades, whole.painted, reach: reach))
    expect held.labels == stopped.labels and held.arrivals == stopped.arrivals
  }
}
