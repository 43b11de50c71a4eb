import random
import ./tiny_blocks { Cell }

test "strokes on different cells give the same result in any order" (
  seed: u16,
  dabs: Map<Cell, Label>,
  reach: u8?,
) {
  for shape in tiny_blocks.shapes {
    (shades, limit) = (tiny_blocks.shades_from(shape, seed), reach.map(time => Size(time)))
    inside = dabs.map((cell, label) => (cell, label)).filter(dab => dab.0 < shape.cell_count())
    marks = tiny_blocks.marks_from(shape, inside)
    var shuffled = copy marks, rng = random.new(seed)
    rng.shuffle(edit shuffled)
    (one, other) = (separate(shape, shades, marks, limit), separate(shape, shades, shuffled, limit))
    expect one.growth.labels == other.growth.labels and one.rivals == other.rivals
    expect one.report == other.report and one.advice == other.advice
  }
}

test "the counts add up even when strokes paint over each other" (
  seed: u16,
  dabs: List<(Cell, Label)>,
) {
  for shape in tiny_blocks.shapes {
    marks = tiny_blocks.marks_from(shape, dabs)
    tally = separate(shape, tiny_blocks.shades_from(shape, seed), marks, 30).report.tally
    expect Label.all.sum(label => tally.count(label)) == shape.width * shape.depth * shape.height
  }
}

test "a locked bone ends the near ties round it, and can wall a cell off" {
  (shape, shades) = (Shape { width: 5, depth: 2, height: 1 }, [u8(9); 10])
  marks = tiny_blocks.marks_from(shape, [(0, :rock), (2, :bone_1), (4, :bone_2)])
  free = separate(shape, shades, marks, none)
  expect free.growth.labels.map(label => Int(label)) == [1, 1, 2, 2, 3, 1, 1, 2, 2, 3]
  expect free.rivals.count(rival => rival != :unlabeled) == 4

  made = [Lock.of(:bone_1, free.growth.labels) else panic("it has cells")]
  locked = separate(shape, shades, marks, none, locks: made)
  expect locked.growth.labels == free.growth.labels and locked.advice is none

  erased = marks + [Mark { label: :unlabeled, cells: [4] }]
  walled = separate(shape, shades, erased, none, locks: made)
  expect walled.growth.labels.map(label => Int(label)) == [1, 1, 2, 2, 0, 1, 1, 2, 2, 0]
  expect walled.doubts.side == [0, 0, 0, 0, 2] and walled.advice?.dispute == :unreached
  expect separate(shape, shades, erased, none).report.tally.count(:bone_1) == 6
}
