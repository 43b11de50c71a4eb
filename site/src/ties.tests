import ./block { Shape }
import ./examples { example_strokes }
import ./growth { grow }
import ./locks { Lock, Locks }
import ./scan { Scan }
import ./separation { separate }
import ./strokes { paint }
import ./tiny_blocks { Cell, Past, too_late }

// This goes through `separate`, since it takes part in holding the race back.
fn rivals_on(
  shape: Shape,
  shades: [u8],
  painted: [Label],
  reach: Size?,
  made: [Lock] = [],
) -> List<Label> {
  separate(shape, shades, tiny_blocks.marks_of(painted), reach, locks: made).rivals
}

fn ties_from_the_ends(shades: [u8], reach: Size? = none) -> List<Int> {
  var painted = List.filled(shades.size, Label.unlabeled)
  (painted[0], painted[shades.size - 1]) = (:bone_1, :rock)
  row = Shape { width: shades.size, depth: 1, height: 1 }
  rivals_on(row, shades, painted, reach).map(label => Int(label))
}

test "on even ground the middle is nearly tied, and at a sharp edge nothing is" {
  expect ties_from_the_ends([9; 7]) == [0, 0, 0, 2, 0, 0, 0]
  expect ties_from_the_ends([9, 9, 9, 4, 4, 4, 4]) == [0; 7]
}

// Rock wins the fourth cell at 81. Bone 1 could be there at 83, by way of the middle cell at 82.
test "a rival counts even if it would have to cross cells that the reach leaves unlabeled" {
  shades: [u8] = [100, 100, 102, 102, 100]
  expect ties_from_the_ends(shades, reach: 81) == [0, 0, 0, 2, 0]
  expect ties_from_the_ends(shades, reach: 80) == [0; 5]
  expect ties_from_the_ends(shades) == [0, 0, 2, 2, 0]
}

// On even ground the innermost cells are won at 2 against 3, and then at 3 against 5.
test "half as long again is a near tie, and any longer isn't" {
  expect ties_from_the_ends([9; 6], reach: 2) == [0, 0, 1, 2, 0, 0]
  expect ties_from_the_ends([9; 9], reach: 3) == [0; 9]
}

fn expect_the_plain_ties(
  shape: Shape,
  shades: [u8],
  painted: List<Label>,
  reach: Size?,
  made: [Lock] = [],
) -> Int {
  growth = grow(shape, shades, painted, Locks(shape, made), reach: reach)
  times = Label.all[1..].map(
    label => tiny_blocks.solo_times(shape, shades, painted, growth.locks.cells, label)
  )
  limit = reach.map(time => Int(time)) else too_late - 1
  rivals = rivals_on(shape, shades, painted, reach, made: made)
  expect rivals.size == painted.size
  for cell, rival in rivals {
    finishes = times.map(solo => solo[cell]).sorted()
    if finishes[0] <= limit and F64(finishes[1]) <= 1.5 * F64(finishes[0]) {
      expect rival != :unlabeled and rival != growth.labels[cell]
      expect times[Int(rival) - 1][cell] == finishes[1]
    } else {
      expect rival == :unlabeled
    }
  }

  rivals.count(rival => rival != :unlabeled)
}

test "a cell is nearly tied just when a second label could get there in 1.5 times the time" (
  seed: u16,
  past: Past,
  last_reached: Cell,
) {
  for shape in tiny_blocks.shapes {
    shades = tiny_blocks.shades_from(shape, seed)
    (painted, all) = past.on(shape, shades)
    for made in [all[..0], all[..]] {
      _ = expect_the_plain_ties(shape, shades, painted, none, made: made)

      // A reach that's some cell's own time stops the race partway, whatever the shades are.
      reach = grow(shape, shades, painted, Locks(shape, made)).arrivals[last_reached % painted.size]
      _ = expect_the_plain_ties(shape, shades, painted, reach, made: made)
    }
  }
}

test "the example strokes have 406 near ties at a reach of 128" {
  set_time_limit(4m)
  painted = paint(scan.shape, example_strokes.map(stroke => stroke.mark(scan.shape)))
  expect expect_the_plain_ties(scan.shape, Scan.of(1).shades, painted, 128) == 406
}
