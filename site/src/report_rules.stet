// What a report should say, for claims alone. These definitions go by which cells touch, and share
// nothing with the code that searches and counts.
import ./block { Shape, touches }
import ./labels { Label }
import ./report { BoneReport, Contact, Fragment }

// Whether a chain of touching cells with one label leads from `a` to `b`, in at most so many steps.
pub spec fn is_chained(shape: Shape, cells: [Label], a: Int, b: Int, steps: Int) -> Bool {
  decreases max(steps, 0)

  if not (0 <= b < cells.size and steps >= 0) { return false }
  a == b
    or (steps > 0 and any near in 0..cells.size {
      touches(shape, near, b)
        and cells[near] == cells[b]
        and is_chained(shape, cells, a, near, steps - 1)
    })
}

pub spec data Steps { count: Int }

pub spec fn are_joined(shape: Shape, cells: [Label], a: Int, b: Int) -> Bool {
  opaque

  any steps: Steps { is_chained(shape, cells, a, b, steps.count) }
}

// Each of a bone's cells is joined to one that was painted with it.
pub spec fn is_anchored(shape: Shape, cells: [Label], painted: [Label], bone: Label) -> Bool {
  painted.size == cells.size and every cell in 0..cells.size {
    if cells[cell] == bone {
      is_joined_to_paint(shape, cells, painted, bone, cell, cells.size)
    }
  }
}

// This only counts paint on the first `count` cells.
pub spec fn is_joined_to_paint(
  shape: Shape,
  cells: [Label],
  painted: [Label],
  bone: Label,
  cell: Int,
  count: Int,
) -> Bool {
  require count <= painted.size and count <= cells.size

  any start in 0..count {
    painted[start] == bone and cells[start] == bone and are_joined(shape, cells, start, cell)
  }
}

// A fragment's cells are all those that are joined to its heart.
pub spec fn holds(shape: Shape, cells: [Label], fragment: Fragment, cell: Int) -> Bool {
  shape.contains(fragment.heart) and are_joined(shape, cells, shape.cell_at(fragment.heart), cell)
}

pub spec fn is_true_to(shape: Shape, cells: [Label], fragment: Fragment) -> Bool {
  cells.size == shape.cell_count()
    and shape.contains(fragment.heart)
    and cells[shape.cell_at(fragment.heart)] == fragment.bone
    and fragment.volume
      == range_list(0, cells.size).sum(cell => Int(holds(shape, cells, fragment, cell)))
}

pub spec fn times_held(shape: Shape, cells: [Label], fragments: [Fragment], cell: Int) -> Int {
  fragments.sum(fragment => Int(holds(shape, cells, fragment, cell)))
}

// Each of the bone's cells is in exactly one of these, and no other cell is in any. The largest is
// first.
pub spec fn are_fragments(
  shape: Shape,
  cells: [Label],
  bone: Label,
  fragments: [Fragment],
) -> Bool {
  (every fragment in fragments { fragment.bone == bone and is_true_to(shape, cells, fragment) })
    and (every cell in 0..cells.size {
      times_held(shape, cells, fragments, cell) == Int(cells[cell] == bone)
    })
    and is_largest_first(fragments)
}

pub spec fn is_largest_first(fragments: [Fragment]) -> Bool {
  every later in 0..fragments.size {
    every earlier in 0..later { fragments[earlier].volume >= fragments[later].volume }
  }
}

// How many pairs of touching cells have the one label and the other.
pub spec fn shared_faces(shape: Shape, cells: [Label], one: Label, other: Label) -> Int {
  range_list(0, cells.size).sum(a => faces_of(shape, cells, one, other, a))
}

pub spec fn faces_of(shape: Shape, cells: [Label], one: Label, other: Label, a: Int) -> Int {
  range_list(0, cells.size).sum(b => Int(is_a_face(shape, cells, one, other, a, b)))
}

pub spec fn is_a_face(
  shape: Shape,
  cells: [Label],
  one: Label,
  other: Label,
  a: Int,
  b: Int,
) -> Bool {
  0 <= a < cells.size
    and 0 <= b < cells.size
    and cells[a] == one
    and cells[b] == other
    and touches(shape, a, b)
}

// The other bones that touch this one, in order, each with the area that they share.
pub spec fn are_contacts(shape: Shape, cells: [Label], bone: Label, contacts: [Contact]) -> Bool {
  (every contact in contacts {
    contact.other.is_bone()
      and contact.other != bone
      and contact.area > 0
      and contact.area == shared_faces(shape, cells, bone, contact.other)
  })
    and (every other: Label {
      if other.is_bone() and other != bone and shared_faces(shape, cells, bone, other) > 0 {
        contacts.any(contact => contact.other == other)
      }
    })
    and every i in 1..contacts.size { Int(contacts[i - 1].other) < Int(contacts[i].other) }
}

// There's a row for each bone, painted or not, and its figures are those of these cells.
pub spec fn describes_the_bones(shape: Shape, cells: [Label], rows: [BoneReport]) -> Bool {
  rows.map(row => row.bone) == [:bone_1, :bone_2, :bone_3, :bone_4, :bone_5] and every row in rows {
    row.volume == cells.count(label => label == row.bone)
      and are_fragments(shape, cells, row.bone, row.fragments)
      and are_contacts(shape, cells, row.bone, row.contacts)
  }
}

// If one bone's row lists another, then that one's lists it, with the same area.
pub spec fn contacts_are_mutual(rows: [BoneReport]) -> Bool {
  every one in rows {
    every other in rows {
      every contact in one.contacts {
        if contact.other == other.bone {
          other.contacts.has(Contact { other: one.bone, area: contact.area })
        }
      }
    }
  }
}
