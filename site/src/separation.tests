import random
import ./tiny_blocks { Cell }

test "strokes on different cells give the same result in any order" (
  seed: u16,
  dabs: Map<Cell, Label>,
  reach: u8?,
) {
  for shape in tiny_blocks.shapes {
    (shades, limit) = (tiny_blocks.shades_from(shape, seed), reach.map(time => Size(time)))
    inside = dabs.map((cell, label) => (cell, label)).filter(dab => dab.0 < shape.cell_count())
    marks = tiny_blocks.marks_from(shape, inside)
    var shuffled = copy marks, rng = random.new(seed)
    rng.shuffle(edit shuffled)
    (one, other) = (separate(shape, shades, marks, limit), separate(shape, shades, shuffled, limit))
    expect one.growth.labels == other.growth.labels and one.rivals == other.rivals
    expect one.report == other.report and one.advice == other.advice
  }
}

test "the counts add up even when strokes paint over each other" (
  seed: u16,
  dabs: List<(Cell, Label)>,
) {
  for shape in tiny_blocks.shapes {
    marks = tiny_blocks.marks_from(shape, dabs)
    tally = separate(shape, tiny_blocks.shades_from(shape, seed), marks, 30).report.tally
    expect Label.all.sum(label => tally.count(label)) == shape.width * shape.depth * shape.height
  }
}
