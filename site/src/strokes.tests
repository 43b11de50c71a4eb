const shape = Shape { width: 7, depth: 5, height: 2 }
const upper = Slice { plane: :top, index: 0 }

fn stroke(label: Label, size: BrushSize, path: [(Int, Int)], slice: Slice = upper) -> Stroke {
  Stroke { label, slice, size, path: path.map(((column, row)) => Point { column, row }) }
}

fn paint_strokes(strokes: [Stroke]) -> List<Label> {
  paint(shape, strokes.map(it => it.mark(shape)))
}

// Draws the upper slice as text, with a dot for no label, 1 for rock, 2 for bone 1 and so on.
fn picture(strokes: [Stroke]) -> List<Text> {
  painted = paint_strokes(strokes)
  symbols = upper.cells(shape).map(cell => "{Int(painted[cell])}".replace("0", "."))
  List.filled_by(5, row => symbols[row * 7..row * 7 + 7].join(""))
}

test "a dab is round" {
  expect picture([stroke(:rock, 5, [(3, 2)])])
    == ["..111..", ".11111.", ".11111.", ".11111.", "..111.."]
}

test "a quick drag leaves no gaps" {
  expect picture([stroke(:bone_1, 1, [(0, 0), (4, 4), (6, 4)])])
    == ["2......", ".2.....", "..2....", "...2...", "....222"]
}

test "a stroke that runs off the edge doesn't wrap round" {
  expect picture([stroke(:rock, 3, [(6, 1), (40, 1)])])
    == [".....11", ".....11", ".....11", ".......", "......."]
}

test "a later stroke repaints a cell, and the eraser clears it" {
  strokes = [
    stroke(:rock, 1, [(0, 0), (6, 0)]),
    stroke(:bone_2, 1, [(0, 0)], slice: Slice { plane: :side, index: 2 }),
    stroke(:unlabeled, 1, [(5, 0)]),
  ]

  expect picture(strokes)[0] == "11311.1"
}

test "any stroke at all stays inside the block" (strokes: List<Stroke>) {
  expect paint_strokes(strokes).size == 70
}

// Some cells are exactly half the brush's width from a line of slope 3/4 or 5/12.
test "a drag covers the same cells in either direction" {
  wide = Shape { width: 40, depth: 40, height: 1 }
  (size, end) = (BrushSize(each(1..=9)), each((12, 14), (15, 18), (21, 26), (30, 16), (27, 26)))
  (out, back) = (stroke(:rock, size, [(6, 6), end]), stroke(:rock, size, [end, (6, 6)]))
  expect Set.of(out.mark(wide).cells) == Set.of(back.mark(wide).cells)
}

// The rim is where 3 × column - 4 × row is -2 or 8, as it is at (2, 2) and at (4, 1).
test "a cell that's just on the brush's rim is covered" {
  expect picture([stroke(:rock, 2, [(-3, -3), (5, 3)])])
    == ["111....", ".1111..", "..1111.", "....111", ".....1."]
}

test "the furthest drag still crosses the slice in a straight line" {
  expect picture([stroke(:rock, 1, [(-999, -999), (999, 999)])])
    == ["1......", ".1.....", "..1....", "...1...", "....1.."]
}
