import random
import ./sketches
import ./tiny_blocks { neighbors }

// The picture has two layers of three rows.
fn report_on(picture: Str) -> Report {
  Report.of(Shape { width: 4, depth: 3, height: 2 }, sketches.cells(picture))
}

test "a block that was worked out by hand" {
  report = report_on("112r 1r21 rr.r   1r2r rrr3 r1rr")
  expect Label.all.map(label => report.tally.count(label)) == [1, 13, 6, 3, 1, 0, 0]
  expect report.tally.bone_count() == 10

  [first, second, third, ..] = report.bones else panic("there are five bones")
  expect first.fragments.map(fragment => fragment.volume) == [4, 1, 1]
  expect first.fragments[1].heart == Spot { x: 3, y: 1, z: 0 }
  expect first.contacts
    == [Contact { other: :bone_2, area: 2 }, Contact { other: :bone_3, area: 1 }]
  expect second.fragments.size == 1 and second.contacts == [Contact { other: :bone_1, area: 2 }]
  expect third.contacts == [Contact { other: :bone_1, area: 1 }]
}

test "cells that meet only at an edge are separate, and aren't in contact" {
  report = report_on("1rrr r1rr rr2r   rrrr rrrr rrrr")
  expect report.bones[0].fragments.size == 2 and report.bones[0].contacts.is_empty()
}

test "a cell that's buried in another bone touches it on all six faces" {
  var cells = List.filled(27, Label.bone_2)
  cells[13] = :bone_5
  rows = Report.of(Shape { width: 3, depth: 3, height: 3 }, cells).bones
  expect rows[1].contacts == [Contact { other: :bone_5, area: 6 }]
  expect rows[4].contacts == [Contact { other: :bone_2, area: 6 }]

  // The middle of the outer bone isn't in it, so its heart is a cell beside that.
  expect rows[1].fragments.map(piece => (piece.volume, piece.heart))
    == [(26, Spot { x: 1, y: 1, z: 0 })]
}

test "six arms are one piece only while the cell between them is bone" {
  shape = Shape { width: 3, depth: 3, height: 3 }
  var cells = List.filled(27, Label.rock)
  for arm in [4, 10, 12, 14, 16, 22] { cells[arm] = :bone_1 }
  expect Report.of(shape, cells).bones[0].fragments.map(piece => piece.volume) == [1; 6]
  cells[13] = :bone_1
  expect Report.of(shape, cells).bones[0].fragments.map(piece => piece.volume) == [7]
}

// Gives each cell the lowest number of any cell in its piece.
fn piece_numbers(shape: Shape, cells: [Label]) -> List<Int> {
  var numbers = List.filled_by(cells.size, cell => cell)
  loop {
    before = copy numbers
    for a in 0..cells.size {
      for b in neighbors(shape, a) {
        if cells[a] == cells[b] { numbers[a] = min(numbers[a], numbers[b]) }
      }
    }

    if numbers == before { return numbers }
  }
}

fn expect_a_plain_count(shape: Shape, cells: [Label]) {
  numbers = piece_numbers(shape, cells)
  all = List.filled_by(cells.size, cell => cell)
  rows = Report.of(shape, cells).bones
  expect rows.map(row => row.bone) == [:bone_1, :bone_2, :bone_3, :bone_4, :bone_5]
  for row in rows {
    own = all.filter(cell => cells[cell] == row.bone)
    firsts = own.filter(cell => numbers[cell] == cell)
    sizes = firsts.map(cell => numbers.count(n => n == cell))
    expect row.fragments.map(fragment => fragment.volume) == sizes.sorted().reversed()

    // Each fragment's heart is in a different piece of this bone, and one of its own size.
    visited = row.fragments.map(fragment => numbers[shape.cell_at(fragment.heart)])
    expect visited.sorted() == firsts
    expect visited.map(first => numbers.count(n => n == first)) == sizes.sorted().reversed()

    expect row.contacts == labels.bones.filter_map(other => {
      area = own.sum(a => neighbors(shape, a).count(b => cells[b] == other))
      if other != row.bone and area > 0 { some(Contact { other, area }) } else { none }
    })
  }
}

test "fragments and contacts match a plain count" (cells: [Label; 96]) {
  for shape in tiny_blocks.shapes { expect_a_plain_count(shape, cells[..shape.cell_count()]) }
}

// With all seven labels, most pieces are a single cell.
test "so do the large, winding pieces that three labels make" (seed: u16, palette: [Label; 3]) {
  var rng = random.new(seed)
  for shape in tiny_blocks.shapes {
    expect_a_plain_count(shape, List.filled_by(shape.cell_count(), _ => palette[rng.below(3)]))
  }
}
