// This file only serves the proofs about contacts in report.stet.
part of report

spec fn side_of(shape: Shape, cell: Size, at: Int) -> Size? {
  require 0 <= at < 6

  shape.beside(shape.spot_of(cell), Direction.all[at])
}

// How many of a cell's first `count` sides have this label.
spec fn sides_with(shape: Shape, cells: [Label], cell: Size, label: Label, count: Int) -> Int {
  require cells.size == shape.cell_count() and 0 <= count <= 6

  if count == 0 { return 0 }
  sides_with(shape, cells, cell, label, count - 1)
    + Int(side_of(shape, cell, count - 1) is some(next) and cells[next] == label)
}

spec fn is_on_a_side(
  shape: Shape,
  cells: [Label],
  cell: Size,
  label: Label,
  count: Int,
  other: Int,
) -> Bool {
  require 0 <= count <= 6

  0 <= other < cells.size
    and cells[other] == label
    and any at in 0..count { side_of(shape, cell, at) is some(next) and next == other }
}

// No cell is counted twice, since each side has a different one.
proof fn sides_are_cells(shape: Shape, cells: [Label], cell: Size, label: Label, count: Int) {
  require cells.size == shape.cell_count() and 0 <= count <= 6

  spec all = range_list(0, cells.size)
  claim sides_with(shape, cells, cell, label, count)
    == all.sum(b => Int(is_on_a_side(shape, cells, cell, label, count, b)))

  if count == 0 { return }
  sides_are_cells(shape, cells, cell, label, count - 1)
  if side_of(shape, cell, count - 1) is some(next) {
    prove every at in 0..count - 1 { side_of(shape, cell, at) != next }
    sum_differs_at(
      all,
      next,
      b => Int(is_on_a_side(shape, cells, cell, label, count, b)),
      b => Int(is_on_a_side(shape, cells, cell, label, count - 1, b)),
    )
  }
}

proof fn faces_are_on_six_sides(shape: Shape, cells: [Label], bone: Label, cell: Size) {
  require cells.size == shape.cell_count() and cell < cells.size
  claim every other: Label {
    faces_of(shape, cells, bone, other, cell)
      == if cells[cell] == bone { sides_with(shape, cells, cell, other, 6) } else { 0 }
  }

  if cells[cell] != bone { return }
  prove every other: Label {
    faces_of(shape, cells, bone, other, cell) == sides_with(shape, cells, cell, other, 6)
  } by {
    sides_are_cells(shape, cells, cell, other, 6)
    prove every b in 0..cells.size {
      is_a_face(shape, cells, bone, other, cell, b) == is_on_a_side(shape, cells, cell, other, 6, b)
    } by {
      if touches(shape, cell, b) { block.touching_is_beside(shape, cell, b) }
      prove every at in 0..6 {
        if side_of(shape, cell, at) == b { touches(shape, cell, b) }
      } by {
        block.beside_touches(shape, cell, Direction.all[at])
      }
    }

    sum_same(
      range_list(0, cells.size),
      b => Int(is_a_face(shape, cells, bone, other, cell, b)),
      b => Int(is_on_a_side(shape, cells, cell, other, 6, b)),
    )
  }
}

proof fn faces_are_shared(shape: Shape, cells: [Label], one: Label, other: Label) {
  claim shared_faces(shape, cells, one, other) == shared_faces(shape, cells, other, one)

  spec all = range_list(0, cells.size)
  prove every b in all {
    faces_of(shape, cells, other, one, b)
      == all.sum(a => Int(is_a_face(shape, cells, one, other, a, b)))
  } by {
    sum_same(
      all,
      a => Int(is_a_face(shape, cells, other, one, b, a)),
      a => Int(is_a_face(shape, cells, one, other, a, b)),
    )
  }

  sum_by_rows_or_columns(
    all,
    all,
    (a, b) => Int(is_a_face(shape, cells, one, other, a, b)),
    a => faces_of(shape, cells, one, other, a),
    b => faces_of(shape, cells, other, one, b),
  )
}

proof fn rows_agree(shape: Shape, cells: [Label], rows: [BoneReport]) {
  require every row in rows {
    row.bone.is_bone() and are_contacts(shape, cells, row.bone, row.contacts)
  }

  claim contacts_are_mutual(rows)

  prove every one in rows {
    every other in rows {
      shared_faces(shape, cells, one.bone, other.bone)
        == shared_faces(shape, cells, other.bone, one.bone)
    }
  } by {
    faces_are_shared(shape, cells, one.bone, other.bone)
  }
}
