// What the labels add up to: each one's volume, the separate pieces of each bone, and the places
// where two bones touch. A cell is a cubic millimeter, so counts are volumes and areas too.
import ./block { Direction, Shape, Spot, touches }
import ./labels { Label }
import ./report_rules {
  Steps, are_contacts, are_fragments, are_joined, contacts_are_mutual, describes_the_bones,
  faces_of, holds, is_a_face, is_anchored, is_joined_to_paint, is_chained, is_largest_first,
  is_true_to, shared_faces, times_held,
}

part proofs/contacts
part proofs/fragments

// How many cells have each label. The unlabeled ones are counted like any others.
pub type Tally { pub readonly block_size: Size, counts: [Size; 7] }
  claim @counts[0] + @counts[1] + @counts[2] + @counts[3] + @counts[4] + @counts[5] + @counts[6]
    == @block_size

pub fn Tally.of(labels: [Label]) -> Tally {
  claim result.block_size == labels.size
  claim every label: Label { result.count(label) == labels.count(other => other == label) }

  var counts = [Size(0); 7]
  for label in labels { counts[Int(label)] += 1 }
  Tally { block_size: labels.size, counts }
}

pub fn Tally.count(self, label: Label) -> Size { @counts[Int(label)] }

pub fn Tally.bone_count(self) -> Size {
  claim result + @count(:rock) + @count(:unlabeled) == @block_size

  @count(:bone_1) + @count(:bone_2) + @count(:bone_3) + @count(:bone_4) + @count(:bone_5)
}

// A piece of a bone that doesn't touch the rest of it. `heart` is one of its own cells.
pub data Fragment { bone: Label, volume: Size, heart: Spot }

// `area` is how many faces the two bones share.
pub data Contact { other: Label, area: Size }

pub data BoneReport {
  key bone: Label,
  volume: Size,
  fragments: List<Fragment>,
  contacts: List<Contact>,
}

pub data Report { tally: Tally, bones: List<BoneReport> }

pub fn Report.of(shape: Shape, cells: [Label]) -> Report {
  require cells.size == shape.cell_count()
  claim result.tally.block_size == shape.cell_count()
  claim every label: Label {
    result.tally.count(label) == cells.count(other => other == label)
  }

  claim every row in result.bones { row.volume == result.tally.count(row.bone) }
  claim describes_the_bones(shape, cells, result.bones)
  claim contacts_are_mutual(result.bones)
  claim every row in result.bones { row.fragments.sum(fragment => fragment.volume) == row.volume }

  tally = Tally.of(cells)
  fragments = find_fragments(shape, cells)
  prove every bone in labels.bones {
    are_fragments(shape, cells, bone, fragments.filter(fragment => fragment.bone == bone))
  } by {
    one_bones_share(shape, cells, fragments, bone)
  }

  bones = labels.bones.map(bone => BoneReport {
    bone,
    volume: tally.count(bone),
    fragments: fragments.filter(fragment => fragment.bone == bone),
    contacts: find_contacts(shape, cells, bone),
  })

  prove every row in bones { row.fragments.sum(fragment => fragment.volume) == row.volume } by {
    fragments_add_up(shape, cells, row.bone, row.fragments)
  }

  proof rows_agree(shape, cells, bones)
  Report { tally, bones }
}

// The fragments of every bone, largest first.
fn find_fragments(shape: Shape, cells: [Label]) -> List<Fragment> {
  require cells.size == shape.cell_count()
  claim are_all_the_fragments(shape, cells, result)

  var fragments = List<Fragment>(), is_found = List.filled(cells.size, false)
  for cell, bone in cells {
    // Pieces are found whole, and each cell that has been found is in one fragment.
    invariant is_found.size == cells.size and has_whole_pieces(shape, cells, is_found)
    invariant every other in 0..cells.size {
      times_held(shape, cells, fragments, other) == Int(is_found[other])
        and if is_found[other] {
          cells[other].is_bone()
        } else {
          other >= cell or not cells[other].is_bone()
        }
    }

    if not bone.is_bone() or is_found[cell] { continue }
    members = flood(shape, cells, cell, edit is_found)
    fragment = Fragment { bone, volume: members.size, heart: heart_of(shape, members) }
    proof any_member_will_do(shape, cells, cell, fragment)
    fragments.push(fragment)
  }

  fragments.sorted_by(fragment => -fragment.volume)
}

pub fn has_paint_in_each_piece(
  shape: Shape,
  cells: [Label],
  painted: [Label],
  bone: Label,
) -> Bool {
  require cells.size == shape.cell_count() and painted.size == cells.size
  claim result == is_anchored(shape, cells, painted, bone)

  var is_found = List.filled(cells.size, false)
  for cell, label in painted {
    invariant is_found.size == cells.size and has_whole_pieces(shape, cells, is_found)
    invariant every other in 0..cells.size {
      is_found[other] == is_joined_to_paint(shape, cells, painted, bone, other, cell)
    }

    prove every other in 0..cells.size {
      if are_joined(shape, cells, cell, other) { is_found[cell] == is_found[other] }
    } by {
      pieces_are_marked_alike(shape, cells, is_found, cell, other)
    }

    if label == bone and cells[cell] == bone and not is_found[cell] {
      _ = flood(shape, cells, cell, edit is_found)
    }
  }

  for cell, label in cells {
    if label == bone and not is_found[cell] { return false }
  }

  true
}

// Collects the cells that can be reached from `start` without leaving its label.
fn flood(shape: Shape, cells: [Label], start: Size, edit is_found: [Bool]) -> List<Size> {
  proved require cells.size == shape.cell_count()
    and is_found.size == cells.size
    and start < cells.size
  proved require has_whole_pieces(shape, cells, is_found) and not is_found[start]
  claim has_whole_pieces(shape, cells, is_found) and is_found[start]
  claim every member in result {
    member < cells.size and are_joined(shape, cells, start, member)
  }

  claim result.size == piece_size(shape, cells, start)
  claim has_marked_a_piece(shape, cells, start, old is_found, is_found)

  var members: List<Size> = [start], visited = 0
  is_found[start] = true
  proof joins_itself(shape, cells, start)
  while visited < members.size {
    invariant 0 <= visited <= members.size and is_found[start]
    invariant is_flooding(shape, cells, start, old is_found, is_found, members)
    invariant every i in 0..visited { is_followed(shape, cells, is_found, members[i]) }

    cell = members[visited]
    spot = shape.spot_of(cell)
    for at, direction in Direction.all {
      invariant visited < members.size and members[visited] == cell and is_found[start]
      invariant is_flooding(shape, cells, start, old is_found, is_found, members)
      invariant every i in 0..visited { is_followed(shape, cells, is_found, members[i]) }
      invariant is_followed_sideways(shape, cells, is_found, cell, at)

      next = shape.beside(spot, direction) else continue
      if is_found[next] or cells[next] != cells[start] { continue }
      proof block.beside_touches(shape, cell, direction)
      proof joins_a_neighbor(shape, cells, start, cell, next)
      is_found[next] = true
      members.push(next)
    }

    proof six_sides_are_all(shape, cells, is_found, cell)
    visited += 1
  }

  proof flood_is_whole(shape, cells, start, old is_found, is_found, members)
  members
}

// The member that's nearest the middle. The middle itself may be outside a curved shape.
pub fn heart_of(shape: Shape, members: [Size]) -> Spot {
  require members.size > 0
  claim any cell in members { result == shape.spot_of(cell) }

  spots = members.map(cell => shape.spot_of(cell))
  x = spots.sum(spot => spot.x) / spots.size
  y = spots.sum(spot => spot.y) / spots.size
  z = spots.sum(spot => spot.z) / spots.size
  spots.min_by(spot => (spot.x - x).pow(2) + (spot.y - y).pow(2) + (spot.z - z).pow(2))
    else panic("there's at least one member")
}

fn find_contacts(shape: Shape, cells: [Label], bone: Label) -> List<Contact> {
  require cells.size == shape.cell_count()
  claim are_contacts(shape, cells, bone, result)

  faces = count_faces(shape, cells, bone)
  labels.bones
    .filter(other => other != bone and faces[Int(other)] > 0)
    .map(other => Contact { other, area: faces[Int(other)] })
}

// How many faces a bone shares with each label.
fn count_faces(shape: Shape, cells: [Label], bone: Label) -> [Size; 7] {
  require cells.size == shape.cell_count()
  claim every other: Label {
    result[Int(other)] == shared_faces(shape, cells, bone, other)
  }

  var faces = [Size(0); 7]
  for cell, label in cells {
    invariant every other: Label {
      faces[Int(other)] == range_list(0, cell).sum(a => faces_of(shape, cells, bone, other, a))
    }

    proof faces_are_on_six_sides(shape, cells, bone, cell)
    if label != bone { continue }
    spec before = faces
    spot = shape.spot_of(cell)
    for at, direction in Direction.all {
      invariant every other: Label {
        faces[Int(other)] == before[Int(other)] + sides_with(shape, cells, cell, other, at)
      }

      if shape.beside(spot, direction) is some(next) { faces[Int(cells[next])] += 1 }
    }
  }

  faces
}
