import math { pi }
import ./block { Shape }
import ./labels { Label }

// A near slab of bone 1 on the left half, in front of a far slab of bone 2 that's the full width.
fn two_slabs() -> Mesh {
  shape = Shape { width: 40, depth: 20, height: 20 }
  Mesh.of(shape, List.filled_by(shape.cell_count(), cell => {
    spot = shape.spot_of(cell)
    if spot.z >= 15 {
      Label.bone_2
    } else if spot.z < 5 and spot.x < 20 {
      Label.bone_1
    } else {
      Label.rock
    }
  }))
}

// What's drawn at each of these columns, halfway down. Bone 1 is redder than it's blue.
fn seen_along_middle(turn: Turn, columns: [Int]) -> List<Label> {
  pixels = render(two_slabs(), turn, 108)
  columns.map(column => {
    at = (54 * 108 + column) * 4
    if pixels[at + 3] == 0 {
      Label.unlabeled
    } else if pixels[at] > pixels[at + 2] {
      Label.bone_1
    } else {
      Label.bone_2
    }
  })
}

test "the nearer bone hides the farther, from either side" {
  expect seen_along_middle(Turn(0.0, 0.0), [30, 44, 64, 78])
    == [:unlabeled, :bone_1, :bone_2, :unlabeled]
  expect seen_along_middle(Turn(pi, 0.0), [44, 64]) == [:bone_2, :bone_2]
}

test "picking finds the cell that's drawn there" {
  expect pick(two_slabs(), Turn(0.0, 0.0), -10.0, 0.0)?.z == 0
  expect pick(two_slabs(), Turn(0.0, 0.0), 10.0, 0.0)?.z == 15
  expect pick(two_slabs(), Turn(0.0, 0.0), 40.0, 0.0) is none
}
