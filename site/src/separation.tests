import random
import ./tiny_blocks { Cell, shape }

fn marks_from(dabs: [(Cell, Label)]) -> List<Mark> {
  dabs.map(((cell, label)) => Mark { label, cells: [cell] })
}

test "strokes on different cells give the same result in any order" (
  seed: u16,
  dabs: Map<Cell, Label>,
  reach: u8?,
) {
  (shades, limit) = (tiny_blocks.shades_from(seed), reach.map(time => Size(time)))
  marks = marks_from(dabs.map((cell, label) => (cell, label)))
  var shuffled = copy marks, rng = random.new(seed)
  rng.shuffle(edit shuffled)
  (one, other) = (separate(shape, shades, marks, limit), separate(shape, shades, shuffled, limit))
  expect one.growth.labels == other.growth.labels and one.rivals == other.rivals
  expect one.report == other.report and one.advice == other.advice
}

test "the counts add up even when strokes paint over each other" (
  seed: u16,
  dabs: List<(Cell, Label)>,
) {
  tally = separate(shape, tiny_blocks.shades_from(seed), marks_from(dabs), 30).report.tally
  expect Label.all.sum(label => tally.count(label)) == 24
}
