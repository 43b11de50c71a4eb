// This file only serves the proofs about fragments in report.stet.
part of report

proof fn joins_itself(shape: Shape, cells: [Label], a: Size) {
  require a < cells.size
  claim are_joined(shape, cells, a, a)
}

proof fn chain_joins(shape: Shape, cells: [Label], a: Int, b: Int, steps: Steps) {
  require is_chained(shape, cells, a, b, steps.count)
  claim are_joined(shape, cells, a, b)
}

proof fn joins_a_neighbor(shape: Shape, cells: [Label], a: Int, b: Size, next: Size) {
  require are_joined(shape, cells, a, b) and b < cells.size and next < cells.size
  require touches(shape, b, next) and cells[b] == cells[next]
  claim are_joined(shape, cells, a, next)

  prove every steps: Steps {
    if is_chained(shape, cells, a, b, steps.count) { are_joined(shape, cells, a, next) }
  } by {
    chain_joins(shape, cells, a, next, Steps { count: steps.count + 1 })
  }
}

// Two cells have one label, and `other` is joined to both or to neither.
spec fn are_alike(shape: Shape, cells: [Label], a: Int, b: Int, other: Int) -> Bool {
  0 <= a < cells.size
    and 0 <= b < cells.size
    and cells[a] == cells[b]
    and are_joined(shape, cells, other, a) == are_joined(shape, cells, other, b)
}

proof fn chain_ends_match(shape: Shape, cells: [Label], a: Int, b: Int, steps: Int, other: Int) {
  require is_chained(shape, cells, a, b, steps)
  claim are_alike(shape, cells, a, b, other)
  decreases steps

  if a == b { return }
  prove every near in 0..cells.size {
    if touches(shape, near, b)
        and cells[near] == cells[b]
        and is_chained(shape, cells, a, near, steps - 1) {
      are_alike(shape, cells, a, b, other)
    }
  } by {
    chain_ends_match(shape, cells, a, near, steps - 1, other)

    // The last link of the chain can be crossed either way.
    if are_joined(shape, cells, other, near) { joins_a_neighbor(shape, cells, other, near, b) }
    if are_joined(shape, cells, other, b) { joins_a_neighbor(shape, cells, other, b, near) }
  }
}

proof fn joined_cells_match(shape: Shape, cells: [Label], a: Int, b: Int, other: Int) {
  require are_joined(shape, cells, a, b)
  claim are_alike(shape, cells, a, b, other)

  prove every steps: Steps {
    if is_chained(shape, cells, a, b, steps.count) { are_alike(shape, cells, a, b, other) }
  } by {
    chain_ends_match(shape, cells, a, b, steps.count, other)
  }
}

proof fn joins_both_ways(shape: Shape, cells: [Label], a: Int, b: Int) {
  claim if are_joined(shape, cells, a, b) { are_joined(shape, cells, b, a) }

  if not are_joined(shape, cells, a, b) { return }

  // What's joined to one end is joined to the other, and `b` is joined to itself.
  joined_cells_match(shape, cells, a, b, b)
  joins_itself(shape, cells, b)
}

// Every touching cell with this one's label is marked.
spec fn is_followed(shape: Shape, cells: [Label], marks: [Bool], cell: Size) -> Bool {
  cell < cells.size and marks.size == cells.size and every other in 0..cells.size {
    if touches(shape, cell, other) and cells[other] == cells[cell] { marks[other] }
  }
}

// The same, for the first `count` directions.
spec fn is_followed_sideways(
  shape: Shape,
  cells: [Label],
  marks: [Bool],
  cell: Size,
  count: Int,
) -> Bool {
  require cells.size == shape.cell_count() and marks.size == cells.size
  require cell < cells.size and count <= 6

  every at in 0..count {
    if side_of(shape, cell, at) is some(other) and cells[other] == cells[cell] { marks[other] }
  }
}

proof fn six_sides_are_all(shape: Shape, cells: [Label], marks: [Bool], cell: Size) {
  require cells.size == shape.cell_count() and marks.size == cells.size and cell < cells.size
  require is_followed_sideways(shape, cells, marks, cell, 6)
  claim is_followed(shape, cells, marks, cell)

  prove every other in 0..cells.size {
    if touches(shape, cell, other) and cells[other] == cells[cell] { marks[other] }
  } by {
    block.touching_is_beside(shape, cell, other)
  }
}

spec fn has_whole_pieces(shape: Shape, cells: [Label], marks: [Bool]) -> Bool {
  marks.size == cells.size and every cell in 0..cells.size {
    if marks[cell] { is_followed(shape, cells, marks, cell) }
  }
}

proof fn chain_stays_in_piece(
  shape: Shape,
  cells: [Label],
  marks: [Bool],
  a: Size,
  b: Size,
  steps: Int,
) {
  require has_whole_pieces(shape, cells, marks) and a < cells.size and b < cells.size
  require is_chained(shape, cells, a, b, steps)
  claim marks[a] == marks[b]
  decreases steps

  if a == b { return }
  prove every near in 0..cells.size {
    if touches(shape, near, b)
        and cells[near] == cells[b]
        and is_chained(shape, cells, a, near, steps - 1) {
      marks[a] == marks[b]
    }
  } by {
    chain_stays_in_piece(shape, cells, marks, a, near, steps - 1)
  }
}

proof fn pieces_are_marked_alike(shape: Shape, cells: [Label], marks: [Bool], a: Size, b: Size) {
  require has_whole_pieces(shape, cells, marks) and a < cells.size and b < cells.size
  require are_joined(shape, cells, a, b)
  claim marks[a] == marks[b]

  prove every steps: Steps {
    if is_chained(shape, cells, a, b, steps.count) { marks[a] == marks[b] }
  } by {
    chain_stays_in_piece(shape, cells, marks, a, b, steps.count)
  }
}

spec fn piece_size(shape: Shape, cells: [Label], start: Int) -> Int {
  range_list(0, cells.size).sum(cell => Int(are_joined(shape, cells, start, cell)))
}

// The members are the cells that have been marked since the start, once each.
spec fn is_flooding(
  shape: Shape,
  cells: [Label],
  start: Size,
  before: [Bool],
  marks: [Bool],
  members: [Size],
) -> Bool {
  before.size == cells.size
    and marks.size == cells.size
    and start < cells.size
    and (every member in members {
      member < cells.size
        and cells[member] == cells[start]
        and are_joined(shape, cells, start, member)
    })
    and (every cell in 0..cells.size { marks[cell] == (before[cell] or members.has(cell)) })
    and members.size == marks.count(mark => mark) - before.count(mark => mark)
}

// The newly marked cells are just those that are joined to the start.
spec fn has_marked_a_piece(
  shape: Shape,
  cells: [Label],
  start: Size,
  before: [Bool],
  marks: [Bool],
) -> Bool {
  require before.size == cells.size and marks.size == cells.size and start < cells.size

  every cell in 0..cells.size {
    if are_joined(shape, cells, start, cell) {
      marks[cell] and not before[cell] and cells[cell] == cells[start]
    } else {
      marks[cell] == before[cell]
    }
  }
}

proof fn flood_is_whole(
  shape: Shape,
  cells: [Label],
  start: Size,
  before: [Bool],
  marks: [Bool],
  members: [Size],
) {
  require is_flooding(shape, cells, start, before, marks, members)
  require has_whole_pieces(shape, cells, before) and not before[start] and marks[start]
  require every member in members { is_followed(shape, cells, marks, member) }
  claim has_whole_pieces(shape, cells, marks) and members.size == piece_size(shape, cells, start)
  claim has_marked_a_piece(shape, cells, start, before, marks)

  prove every cell in 0..cells.size {
    if are_joined(shape, cells, start, cell) {
      marks[cell] and not before[cell] and cells[cell] == cells[start]
    }
  } by {
    pieces_are_marked_alike(shape, cells, before, start, cell)
    pieces_are_marked_alike(shape, cells, marks, start, cell)
    joined_cells_match(shape, cells, start, cell, start)
  }

  prove every n in 0..=cells.size {
    marks[..n].count(mark => mark) - before[..n].count(mark => mark)
      == range_list(0, n).sum(cell => Int(are_joined(shape, cells, start, cell)))
  }
}

// A piece is the same whichever of its cells it's measured from.
proof fn any_member_will_do(shape: Shape, cells: [Label], start: Size, fragment: Fragment) {
  require cells.size == shape.cell_count() and start < cells.size and shape.contains(fragment.heart)
  require are_joined(shape, cells, start, shape.cell_at(fragment.heart))
  require fragment.bone == cells[start] and fragment.volume == piece_size(shape, cells, start)
  claim is_true_to(shape, cells, fragment)
  claim every cell in 0..cells.size {
    holds(shape, cells, fragment, cell) == are_joined(shape, cells, start, cell)
  }

  spec heart = shape.cell_at(fragment.heart)
  joined_cells_match(shape, cells, start, heart, start)
  prove every cell in 0..cells.size {
    holds(shape, cells, fragment, cell) == are_joined(shape, cells, start, cell)
  } by {
    joined_cells_match(shape, cells, start, heart, cell)
    joins_both_ways(shape, cells, heart, cell)
  }
}

spec fn are_all_the_fragments(shape: Shape, cells: [Label], fragments: [Fragment]) -> Bool {
  (every fragment in fragments { is_true_to(shape, cells, fragment) })
    and (every cell in 0..cells.size {
      times_held(shape, cells, fragments, cell) == Int(cells[cell].is_bone())
    })
    and is_largest_first(fragments)
}

proof fn one_bones_share(shape: Shape, cells: [Label], fragments: [Fragment], bone: Label) {
  require are_all_the_fragments(shape, cells, fragments) and bone.is_bone()

  spec own = fragments.filter(fragment => fragment.bone == bone)
  claim are_fragments(shape, cells, bone, own)

  prove every cell in 0..cells.size {
    times_held(shape, cells, own, cell) == Int(cells[cell] == bone)
  } by {
    prove every fragment in fragments {
      if holds(shape, cells, fragment, cell) { fragment.bone == cells[cell] }
    } by {
      joined_cells_match(shape, cells, shape.cell_at(fragment.heart), cell, cell)
    }
  }
}

// Counting each fragment's cells comes to the same as counting each cell's fragments.
proof fn fragments_add_up(shape: Shape, cells: [Label], bone: Label, fragments: [Fragment]) {
  require are_fragments(shape, cells, bone, fragments)
  claim fragments.sum(fragment => fragment.volume) == cells.count(label => label == bone)

  sum_by_rows_or_columns(
    fragments,
    range_list(0, cells.size),
    (fragment, cell) => Int(holds(shape, cells, fragment, cell)),
    fragment => fragment.volume,
    cell => times_held(shape, cells, fragments, cell),
  )
}
