import ./tiny_blocks { are_neighbors }

// Two layers of three rows, in which a digit is a bone, r is rock and a dot is unlabeled.
fn report_on(picture: Str) -> Report {
  cells = picture.replace(" ", "").bytes.map(symbol => match symbol {
    '.' => Label.unlabeled
    'r' => Label.rock
    else => labels.bones[symbol - '1']
  })

  Report.of(tiny_blocks.shape, cells)
}

test "a block that was worked out by hand" {
  report = report_on("112r 1r21 rr.r   1r2r rrr3 r1rr")
  expect Label.all.map(label => report.tally.count(label)) == [1, 13, 6, 3, 1, 0, 0]
  expect report.tally.bone_count() == 10

  [first, second, third, ..] = report.bones else panic("there are five bones")
  expect first.fragments.map(fragment => fragment.volume) == [4, 1, 1]
  expect first.fragments[1].heart == Spot { x: 3, y: 1, z: 0 }
  expect first.contacts
    == [Contact { other: :bone_2, area: 2 }, Contact { other: :bone_3, area: 1 }]
  expect second.fragments.size == 1 and second.contacts == [Contact { other: :bone_1, area: 2 }]
  expect third.contacts == [Contact { other: :bone_1, area: 1 }]
}

test "cells that meet only at an edge are separate, and aren't in contact" {
  report = report_on("1rrr r1rr rr2r   rrrr rrrr rrrr")
  expect report.bones[0].fragments.size == 2 and report.bones[0].contacts.is_empty()
}

// Gives each cell the lowest number of any cell in its piece.
fn piece_numbers(cells: [Label]) -> List<Int> {
  var numbers = List.filled_by(24, cell => cell)
  for _ in 0..24 {
    for a in 0..24 {
      for b in 0..24 {
        if are_neighbors(a, b) and cells[a] == cells[b] { numbers[a] = min(numbers[a], numbers[b]) }
      }
    }
  }

  numbers
}

test "fragments and contacts match a plain count" (cells: [Label; 24]) {
  numbers = piece_numbers(cells)
  all = List.filled_by(24, cell => cell)
  for row in Report.of(tiny_blocks.shape, cells).bones {
    own = all.filter(cell => cells[cell] == row.bone)
    sizes = own.filter(cell => numbers[cell] == cell).map(cell => numbers.count(n => n == cell))
    expect row.fragments.map(fragment => fragment.volume) == sizes.sorted().reversed()
    expect row.fragments.all(piece => cells[tiny_blocks.shape.cell_at(piece.heart)] == row.bone)

    for other in labels.bones.filter(other => other != row.bone) {
      area = own.sum(a => all.count(b => cells[b] == other and are_neighbors(a, b)))
      expect row.contacts.first_where(contact => contact.other == other)?.area
        == if area > 0 { some(area) } else { none }
    }
  }
}
