const shape = Shape { width: 4, depth: 3, height: 2 }

fn neighbors(cell: Size) -> List<Size> {
  Direction.all.filter_map(direction => shape.beside(shape.spot_of(cell), direction))
}

test "every cell has its own spot" {
  for cell in 0..24 { expect shape.cell_at(shape.spot_of(cell)) == cell }
  expect shape.spot_of(21) == Spot { x: 1, y: 2, z: 1 }
}

test "the end of a row doesn't touch the start of the next" {
  expect neighbors(3) == [2, 7, 15]
  expect neighbors(17) == [16, 18, 13, 21, 5]
}
