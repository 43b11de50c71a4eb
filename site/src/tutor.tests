import ./scan { Scan }
import ./separation { separate }
import ./slices { Plane }
import ./strokes { Mark }
import ./tiny_blocks { Cell }

test "the tutor is right, and leaves her paint alone" (
  seed: u16,
  dabs: List<(Cell, Label)>,
  plane: Plane,
) {
  for shape in tiny_blocks.shapes {
    shades = tiny_blocks.shades_from(shape, seed)
    truth = shades.map(shade => if shade > 103 { Label.bone_1 } else { Label.rock })
    separation = separate(shape, shades, tiny_blocks.marks_from(shape, dabs), none)
    naming = Naming.of(truth, separation.growth.painted)
    for stroke in lesson(truth, separation, plane.slice_at(shape.middle())) {
      for cell in stroke.mark(shape).cells {
        expect stroke.label == naming.label_for(truth[cell])
        expect separation.growth.painted[cell] == :unlabeled
      }
    }
  }
}

// This is the test of whether the recommendations are worth following.
test "a dozen recommended slices free every bone" {
  set_time_limit(4m)
  block = Scan.of(each(1, 2, 3))
  var marks = List<Mark>(), separation = separate(scan.shape, block.shades, [], none)
  for _ in 0..12 {
    slice = separation.advice?.slice else break
    marks.append(lesson(block.truth, separation, slice).map(stroke => stroke.mark(scan.shape)))
    separation = separate(scan.shape, block.shades, marks, none)
  }

  naming = Naming.of(block.truth, separation.growth.painted)
  for score in marking.scores(naming, block.truth, separation.growth.labels) {
    expect score.percent >= 85
  }
}
