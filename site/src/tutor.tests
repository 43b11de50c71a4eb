import ./locks { Lock }
import ./scan { Scan }
import ./separation { separate }
import ./slices { Plane }
import ./strokes { Mark }
import ./tiny_blocks { Cell, Past }

fn expect_a_sound_lesson(truth: [Label], separation: Separation, slice: Slice) -> List<Stroke> {
  naming = Naming.of(truth, separation.growth.painted)
  strokes = lesson(truth, separation, slice)
  for stroke in strokes {
    cells = stroke.mark(separation.growth.shape).cells
    expect stroke.is_tutors() and stroke.slice == slice and not cells.is_empty()
    expect cells.all(cell => stroke.label == naming.label_for(truth[cell]))
    expect cells.all(cell => separation.growth.painted[cell] == :unlabeled)
    expect not separation.growth.locks.bones.has(stroke.label)
    expect cells.all(cell => separation.growth.locks.cells[cell] == :unlabeled)
  }

  strokes
}

test "the tutor is right, and leaves her paint alone" (
  seed: u16,
  dabs: List<(Cell, Label)>,
  plane: Plane,
) {
  for shape in tiny_blocks.shapes {
    shades = tiny_blocks.shades_from(shape, seed)
    truth = shades.map(shade => if shade > 103 { Label.bone_1 } else { Label.rock })
    separation = separate(shape, shades, tiny_blocks.marks_from(shape, dabs), none)
    _ = expect_a_sound_lesson(truth, separation, plane.slice_at(shape.middle()))
  }
}

// Speckled blocks leave no room for the wider brush, or for a long stroke. Bands do, at any slant.
test "so are its long strokes along bands of bone, between her own dabs" (
  seed: u16,
  dabs: List<(Cell, Label)>,
) {
  shape = Shape { width: 12, depth: 8, height: 1 }
  separation =
    separate(shape, tiny_blocks.shades_from(shape, seed), tiny_blocks.marks_from(shape, dabs), 0)
  for (right, down) in [(1, 0), (0, 1), (1, 1), (1, -1), (2, 1)] {
    truth = List.filled_by(96, cell => {
      band = (cell % 12 * right + cell / 12 * down + Int(seed)).floor_div(4)
      [Label.rock, :bone_2, :bone_5][band.floor_mod(3)]
    })

    strokes = expect_a_sound_lesson(truth, separation, Slice { plane: :top, index: 0 })

    // It always has something to show, unless she has painted the whole slice.
    expect strokes.is_empty() == not separation.growth.painted.has(:unlabeled)
  }
}

test "it obeys the locks, and if they leave it nothing, it knows which" (
  seed: u16,
  past: Past,
  reach: u8?,
) {
  (shape, slice) = (Shape { width: 12, depth: 8, height: 1 }, Slice { plane: :top, index: 0 })
  shades = tiny_blocks.shades_from(shape, seed)
  (painted, made) = past.on(shape, shades)
  separation =
    separate(shape, shades, tiny_blocks.marks_of(painted), reach.map(it => Size(it)), locks: made)
  truth = List.filled_by(
    96,
    cell => [Label.rock, :bone_2, :bone_5][(cell % 12 + cell / 12 + Int(seed)) / 4 % 3],
  )
  if expect_a_sound_lesson(truth, separation, slice).is_empty() {
    naming = Naming.of(truth, painted)
    is_needed = slice.cells(shape).any(
      cell => painted[cell] == :unlabeled
        and (separation.growth.labels[cell] != naming.label_for(truth[cell])
          or separation.rivals[cell] != :unlabeled)
    )
    expect locks_in_the_way(truth, separation, slice).is_empty() == not is_needed
  }
}

test "a lock is in its way if it has too few cells, or too many" {
  (shape, slice) = (Shape { width: 4, depth: 1, height: 1 }, Slice { plane: :top, index: 0 })
  marks = tiny_blocks.marks_from(shape, [(0, :bone_3), (3, :rock)])
  for (size, expected) in [(1, [Label.bone_3].list()), (2, []), (3, [:bone_3])] {
    separation =
      separate(shape, [9; 4], marks, none, locks: [Lock { bone: :bone_3, runs: [(0, size)] }])
    truth = [Label.bone_1, :bone_1, :rock, :rock]
    expect lesson(truth, separation, slice) == []
    expect locks_in_the_way(truth, separation, slice) == expected
  }
}

// This is the test of whether the recommendations are worth following.
test "a dozen recommended slices free every bone" {
  set_time_limit(4m)
  block = Scan.of(each(1, 2, 3))
  var marks = List<Mark>(), separation = separate(scan.shape, block.shades, [], none)
  for _ in 0..12 {
    slice = separation.advice?.slice else break
    strokes = expect_a_sound_lesson(block.truth, separation, slice)
    marks.append(strokes.map(stroke => stroke.mark(scan.shape)))
    separation = separate(scan.shape, block.shades, marks, none)
  }

  naming = Naming.of(block.truth, separation.growth.painted)
  for score in marking.scores(naming, block.truth, separation.growth.labels) {
    expect score.percent >= 85
  }
}
