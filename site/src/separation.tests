import random
import ./slices { Point, Slice }
import ./strokes { Stroke }
import ./tiny_blocks { Cell }

test "strokes on different cells give the same result in any order" (
  seed: u16,
  dabs: Map<Cell, Label>,
  reach: u8?,
) {
  for shape in tiny_blocks.shapes {
    (shades, limit) = (tiny_blocks.shades_from(shape, seed), reach.map(time => Size(time)))
    inside = dabs.map((cell, label) => (cell, label)).filter(dab => dab.0 < shape.cell_count())
    marks = tiny_blocks.marks_from(shape, inside)
    var shuffled = copy marks, rng = random.new(seed)
    rng.shuffle(edit shuffled)
    (one, other) = (separate(shape, shades, marks, limit), separate(shape, shades, shuffled, limit))
    expect one.growth.labels == other.growth.labels and one.rivals == other.rivals
    expect one.report == other.report and one.advice == other.advice
  }
}

test "the counts add up even when strokes paint over each other" (
  seed: u16,
  dabs: List<(Cell, Label)>,
) {
  for shape in tiny_blocks.shapes {
    marks = tiny_blocks.marks_from(shape, dabs)
    tally = separate(shape, tiny_blocks.shades_from(shape, seed), marks, 30).report.tally
    expect Label.all.sum(label => tally.count(label)) == shape.width * shape.depth * shape.height
  }
}

test "a locked bone ends the near ties round it, and can wall a cell off" {
  (shape, shades) = (Shape { width: 5, depth: 2, height: 1 }, [u8(9); 10])
  marks = tiny_blocks.marks_from(shape, [(0, :rock), (2, :bone_1), (4, :bone_2)])
  free = separate(shape, shades, marks, none)
  expect free.growth.labels.map(label => Int(label)) == [1, 1, 2, 2, 3, 1, 1, 2, 2, 3]
  expect free.rivals.count(rival => rival != :unlabeled) == 4

  made = [Lock.of(:bone_1, free.growth.labels) else panic("it has cells")]
  locked = separate(shape, shades, marks, none, locks: made)
  expect locked.growth.labels == free.growth.labels and locked.advice is none

  erased = marks + [Mark { label: :unlabeled, cells: [4] }]
  walled = separate(shape, shades, erased, none, locks: made)
  expect walled.growth.labels.map(label => Int(label)) == [1, 1, 2, 2, 0, 1, 1, 2, 2, 0]
  expect walled.doubts.side == [0, 0, 0, 0, 2] and walled.advice?.dispute == :unreached
  expect separate(shape, shades, erased, none).report.tally.count(:bone_1) == 6
}

// A stroke is on a top slice, and runs between the places of two cells.
type Deed = stroke(Label, Cell, Cell) | toggle_lock(Label) | set_reach(u8?)

// The cells that can be reached from paint without leaving its label.
fn joined_to_paint(growth: Growth) -> Set<Int> {
  var joined = Set<Int>()
  for cell, label in growth.painted {
    if label != :unlabeled { joined.add(cell) }
  }

  var at = 0
  while at < joined.size {
    cell = copy joined.key_at(at)
    joined.extend(
      tiny_blocks.neighbors(growth.shape, cell)
        .filter(it => growth.labels[it] == growth.labels[cell])
    )
    at += 1
  }

  joined
}

test "through any strokes, locks and unlocks, a locked bone keeps its cells and the old rules hold" (
  seed: u16,
  deeds: List<Deed>,
) {
  shape = Shape { width: 8, depth: 4, height: 2 }
  shades = tiny_blocks.shades_from(shape, seed)
  var marks =
    tiny_blocks.marks_from(shape, [(0, :rock), (20, :bone_1), (43, :bone_2), (63, :bone_3)])
  var made = List<Lock>(), reach: Size? = none, when_locked = Map<Label, List<Label>>()
  for deed in deeds {
    (before, lock_count) = (separate(shape, shades, marks, reach, locks: made).growth, made.size)
    match deed {
      :stroke(label, from, to) => {
        path = [from, to].map(cell => Point { column: cell % 8, row: cell / 8 % 4 })
        stroke = Stroke { label, slice: Slice { plane: :top, index: from / 48 }, size: 1, path }
        if before.locks.admit(shape, stroke).rest is some(rest) { marks.push(rest.mark(shape)) }
      }
      :toggle_lock(bone) => if when_locked.swap_remove(bone) is not none {
        made.retain(lock => lock.bone != bone)
      } else if Lock.of(bone, before.labels) is some(lock) {
        made.push(lock)
        when_locked[bone] = before.labels
      }
      :set_reach(limit) => reach = limit.map(it => Size(it))
    }

    after = separate(shape, shades, marks, reach, locks: made)
    grown = after.growth.labels
    if made.size > lock_count { expect grown == before.labels }
    for bone, was in when_locked {
      expect grown.map(label => label == bone) == was.map(label => label == bone)
    }

    for cell, label in strokes.paint(shape, marks) {
      expect label == :unlabeled or grown[cell] == label
    }

    expect joined_to_paint(after.growth).size == grown.count(label => label != :unlabeled)
    expect Label.all.sum(label => after.report.tally.count(label)) == 64
  }
}
