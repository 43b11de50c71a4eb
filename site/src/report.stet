// What the labels add up to: each one's volume, the separate pieces of each bone, and the places
// where two bones touch. A cell is a cubic millimeter, so counts are volumes and areas too.
import ./block { Direction, Shape, Spot, touches }
import ./labels { Label }

part proofs/report

// How many cells have each label. The unlabeled ones are counted like any others.
pub type Tally { pub readonly block_size: Size, counts: [Size; 7] }
  claim @counts[0] + @counts[1] + @counts[2] + @counts[3] + @counts[4] + @counts[5] + @counts[6]
    == @block_size

pub fn Tally.of(labels: [Label]) -> Tally {
  claim result.block_size == labels.size
  claim every label: Label { result.count(label) == labels.count(other => other == label) }

  var counts = [Size(0); 7]
  for label in labels { counts[Int(label)] += 1 }
  Tally { block_size: labels.size, counts }
}

pub fn Tally.count(self, label: Label) -> Size { @counts[Int(label)] }

pub fn Tally.bone_count(self) -> Size {
  claim result + @count(:rock) + @count(:unlabeled) == @block_size

  @count(:bone_1) + @count(:bone_2) + @count(:bone_3) + @count(:bone_4) + @count(:bone_5)
}

// A piece of a bone that doesn't touch the rest of it. `heart` is one of its own cells.
pub data Fragment { bone: Label, volume: Size, heart: Spot }

// `area` is how many faces the two bones share.
pub data Contact { other: Label, area: Size }

pub data BoneReport {
  key bone: Label,
  volume: Size,
  fragments: List<Fragment>,
  contacts: List<Contact>,
}

// How many pairs of touching cells have the one label and the other.
pub spec fn shared_faces(shape: Shape, cells: [Label], one: Label, other: Label) -> Int {
  range_list(0, cells.size).sum(a => faces_of(shape, cells, one, other, a))
}

spec fn faces_of(shape: Shape, cells: [Label], one: Label, other: Label, a: Int) -> Int {
  range_list(0, cells.size).sum(b => Int(is_a_face(shape, cells, one, other, a, b)))
}

spec fn is_a_face(shape: Shape, cells: [Label], one: Label, other: Label, a: Int, b: Int) -> Bool {
  0 <= a < cells.size
    and 0 <= b < cells.size
    and cells[a] == one
    and cells[b] == other
    and touches(shape, a, b)
}

// The other bones that touch this one, in order, each with the area that they share.
pub spec fn are_contacts(shape: Shape, cells: [Label], bone: Label, contacts: [Contact]) -> Bool {
  (every contact in contacts {
    contact.other.is_bone()
      and contact.other != bone
      and contact.area > 0
      and contact.area == shared_faces(shape, cells, bone, contact.other)
  })
    and (every other: Label {
      if other.is_bone() and other != bone and shared_faces(shape, cells, bone, other) > 0 {
        contacts.any(contact => contact.other == other)
      }
    })
    and every i in 1..contacts.size { Int(contacts[i - 1].other) < Int(contacts[i].other) }
}

// There's a row for each bone, painted or not, and its figures are those of these cells.
pub spec fn describes_the_bones(shape: Shape, cells: [Label], rows: [BoneReport]) -> Bool {
  rows.map(row => row.bone) == [:bone_1, :bone_2, :bone_3, :bone_4, :bone_5] and every row in rows {
    row.volume == cells.count(label => label == row.bone)
      and are_contacts(shape, cells, row.bone, row.contacts)
  }
}

// If one bone's row lists another, then that one's lists it, with the same area.
pub spec fn contacts_are_mutual(rows: [BoneReport]) -> Bool {
  every one in rows {
    every other in rows {
      every contact in one.contacts {
        if contact.other == other.bone {
          other.contacts.has(Contact { other: one.bone, area: contact.area })
        }
      }
    }
  }
}

pub data Report { tally: Tally, bones: List<BoneReport> }

pub fn Report.of(shape: Shape, cells: [Label]) -> Report {
  require cells.size == shape.cell_count()
  claim result.tally.block_size == shape.cell_count()
  claim every label: Label {
    result.tally.count(label) == cells.count(other => other == label)
  }

  claim every row in result.bones { row.volume == result.tally.count(row.bone) }
  claim describes_the_bones(shape, cells, result.bones)
  claim contacts_are_mutual(result.bones)

  tally = Tally.of(cells)
  fragments = find_fragments(shape, cells)
  bones = labels.bones.map(bone => BoneReport {
    bone,
    volume: tally.count(bone),
    fragments: fragments.filter(fragment => fragment.bone == bone),
    contacts: find_contacts(shape, cells, bone),
  })

  proof rows_agree(shape, cells, bones)
  Report { tally, bones }
}

// The fragments of every bone, largest first.
fn find_fragments(shape: Shape, cells: [Label]) -> List<Fragment> {
  var fragments = List<Fragment>(), is_found = List.filled(cells.size, false)
  for cell, bone in cells {
    if not bone.is_bone() or is_found[cell] { continue }
    members = flood(shape, cells, cell, edit is_found)
    fragments.push(Fragment { bone, volume: members.size, heart: heart_of(shape, members) })
  }

  fragments.sorted_by(fragment => -fragment.volume)
}

// Collects the cells that can be reached from `start` without leaving its label.
fn flood(shape: Shape, cells: [Label], start: Size, edit is_found: [Bool]) -> List<Size> {
  var members: List<Size> = [start], visited = 0
  is_found[start] = true
  while visited < members.size {
    spot = shape.spot_of(members[visited])
    visited += 1
    for direction in Direction.all {
      next = shape.beside(spot, direction) else continue
      if is_found[next] or cells[next] != cells[start] { continue }
      is_found[next] = true
      members.push(next)
    }
  }

  members
}

// The member that's nearest the middle. The middle itself may be outside a curved shape.
pub fn heart_of(shape: Shape, members: [Size]) -> Spot {
  require members.size > 0
  claim any cell in members { result == shape.spot_of(cell) }

  spots = members.map(cell => shape.spot_of(cell))
  x = spots.sum(spot => spot.x) / spots.size
  y = spots.sum(spot => spot.y) / spots.size
  z = spots.sum(spot => spot.z) / spots.size
  spots.min_by(spot => (spot.x - x).pow(2) + (spot.y - y).pow(2) + (spot.z - z).pow(2))
    else panic("there's at least one member")
}

fn find_contacts(shape: Shape, cells: [Label], bone: Label) -> List<Contact> {
  require cells.size == shape.cell_count()
  claim are_contacts(shape, cells, bone, result)

  faces = count_faces(shape, cells, bone)
  labels.bones
    .filter(other => other != bone and faces[Int(other)] > 0)
    .map(other => Contact { other, area: faces[Int(other)] })
}

// How many faces a bone shares with each label.
fn count_faces(shape: Shape, cells: [Label], bone: Label) -> [Size; 7] {
  require cells.size == shape.cell_count()
  claim every other: Label {
    result[Int(other)] == shared_faces(shape, cells, bone, other)
  }

  var faces = [Size(0); 7]
  for cell, label in cells {
    invariant every other: Label {
      faces[Int(other)] == range_list(0, cell).sum(a => faces_of(shape, cells, bone, other, a))
    }

    proof faces_are_on_six_sides(shape, cells, bone, cell)
    if label != bone { continue }
    spec before = faces
    spot = shape.spot_of(cell)
    for at, direction in Direction.all {
      invariant every other: Label {
        faces[Int(other)] == before[Int(other)] + sides_with(shape, cells, cell, other, at)
      }

      if shape.beside(spot, direction) is some(next) { faces[Int(cells[next])] += 1 }
    }
  }

  faces
}
