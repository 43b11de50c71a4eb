const shape = Shape { width: 4, depth: 3, height: 2 }

expect Slice { plane: :front, index: 1 }.cells(shape) == [4, 5, 6, 7, 16, 17, 18, 19]
expect Slice { plane: :side, index: 3 }.cells(shape) == [3, 7, 11, 15, 19, 23]
expect Slice { plane: :top, index: 0 }.title() == "Top slice 1"

test "a plane's slices cover the block once" {
  for plane in Plane.all {
    var cells = List<Size>()
    for index in 0..plane.slice_count(shape) { cells.append(Slice { plane, index }.cells(shape)) }
    expect cells.sorted() == List.filled_by(24, cell => Size(cell))
  }
}
