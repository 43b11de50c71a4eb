import ./block { Shape }
import ./growth { grow }
import ./tiny_blocks { Cell, too_late }

fn ties_from_the_ends(shades: [u8]) -> List<Int> {
  var painted = List.filled(7, Label.unlabeled)
  (painted[0], painted[6]) = (:bone_1, :rock)
  row = Shape { width: 7, depth: 1, height: 1 }
  near_ties(grow(row, shades, painted), shades).map(label => Int(label))
}

test "on even ground the middle is nearly tied, and at a sharp edge nothing is" {
  expect ties_from_the_ends([9; 7]) == [0, 0, 0, 2, 0, 0, 0]
  expect ties_from_the_ends([9, 9, 9, 4, 4, 4, 4]) == [0; 7]
}

test "a cell is nearly tied just when a second label could get there in 1.5 times the time" (
  seed: u16,
  dabs: List<(Cell, Label)>,
) {
  for shape in tiny_blocks.shapes {
    shades = tiny_blocks.shades_from(shape, seed)
    painted = tiny_blocks.painted_from(shape, dabs)
    growth = grow(shape, shades, painted)
    times = Label.all.map(label => tiny_blocks.solo_times(shape, shades, painted, label))
    for cell, rival in near_ties(growth, shades) {
      finishes = times[1..].map(solo => solo[cell]).sorted()
      if finishes[1] < too_late and F64(finishes[1]) <= 1.5 * F64(finishes[0]) {
        expect rival != :unlabeled and rival != growth.labels[cell]
        expect times[Int(rival)][cell] == finishes[1]
      } else {
        expect rival == :unlabeled
      }
    }
  }
}
