test "the core is the deepest cell, and not the one in the middle" {
  // A cube of 5 at one end, and a rod of 3 by 3 that runs from it to the other.
  shape = Shape { width: 30, depth: 5, height: 5 }
  truth = List.filled_by(shape.cell_count(), cell => {
    spot = shape.spot_of(cell)
    if spot.x < 5 or (1 <= spot.y <= 3 and 1 <= spot.z <= 3) { Label.bone_2 } else { Label.rock }
  })

  // Only the cells at 2, 3 and 4 along the axis are three steps from the outside.
  expect core_of(shape, truth, :bone_2) == Spot { x: 3, y: 2, z: 2 }
  expect core_of(shape, truth, :bone_1) is none
}

test "a bone of one cell is its own core" {
  shape = Shape { width: 3, depth: 1, height: 1 }
  expect core_of(shape, [:rock, :rock, :bone_1], :bone_1) == Spot { x: 2, y: 0, z: 0 }
}
